// The words for a step, a unit and a change in an award, wherever they appear.
import ./figures
import ./plan { Plan }
import ./tree { Id }
import ./unit { Unit }

// One way in which two plans differ. `was` is the unit's id in the earlier plan, and `now` its id
// in the later one.
pub type Difference =
  | moved(was: Id, now: Id)
  | edited(was: Id, now: Id)
  | renamed(was: Id, now: Id)
  | added(now: Id)
  | withdrawn(was: Id)

table StepKind | verb: Str  | done: Str  | noun: Str {
  move         | "Move"     | "Moved"    | "move"
  revision     | "Edit"     | "Edited"   | "edit"
  rename       | "Rename"   | "Renamed"  | "rename"
  addition     | "Add"      | "Added"    | "addition"
  withdrawal   | "Withdraw" | "Withdrew" | "withdrawal"
}

// A step in words. `subject` is what follows the verb, as in "Kelp from Botany to Marine Biology".
pub type Phrase { kind: StepKind, pub readonly subject: Text }

pub fn Phrase.question(self) -> Text { "{@kind.verb} {@subject}?" }

pub fn Phrase.heading(self) -> Text { "{@kind.done} {@subject}" }

pub fn Phrase.as_noun(self) -> Text { "the {@kind.noun} of {@subject}" }

// Where a phrase will be read.
pub type Setting = step | unsaved_list

pub fn Difference.phrase(self, before: Plan, after: Plan, setting: Setting) -> Phrase {
  unit = match self {
    :moved(_, now) | :edited(_, now) | :renamed(_, now) | :added(now) => after.units[now]
    :withdrawn(was) => before.units[was]
  }

  name = if @needs_kind(before, after, setting) { name_and_kind(unit) } else { unit.name }
  (kind, subject): (StepKind, Text) = match self {
    :moved(was, now) => (
      :move,
      match setting {
        :step => "{name} from {before.parent_name(was)} to {after.parent_name(now)}"
        :unsaved_list => "{name} to {after.parent_name(now)}"
      },
    )
    :edited(was, now) =>
      (:revision, "{name} ({figures.changes(figures.of(before, was), figures.of(after, now))})")
    :renamed(was, _) => (:rename, "{before.units[was].name} to {name}")
    :added(now) => (:addition, "{name} to {parent_and_figures(after, now)}")
    :withdrawn(was) => (:withdrawal, "{name} from {parent_and_figures(before, was)}")
  }

  Phrase { kind, subject }
}

// Units of different kinds can have the same name. A step gives the kind only if the name, as it
// was, could have meant another unit. The unsaved list is read with no plan beside it, so it gives
// the kind unless that can only be a project.
fn Difference.needs_kind(self, before: Plan, after: Plan, setting: Setting) -> Bool {
  if setting is :unsaved_list { return self is not :added(_) | :withdrawn(_) }

  before.has_another_kind_named_like(match self {
    :moved(was, _) | :edited(was, _) | :renamed(was, _) | :withdrawn(was) => before.units[was]
    :added(now) => after.units[now]
  })
}

fn parent_and_figures(plan: Plan, id: Id) -> Text {
  "{plan.parent_name(id)} ({figures.listed(figures.of(plan, id))})"
}

// As in "Kelp (project)", or with details, "Kelp (project, asks for 90)".
pub fn name_and_kind(unit: Unit, details: Str = "") -> Text {
  "{unit.name} ({unit.role.kind().name}{if details.is_empty() { "" } else { ", " }}{details})"
}

// As in "+1,200" or "-40".
pub fn signed(amount: Int) -> Text {
  if amount > 0 { "+{amount.with_commas()}" } else { amount.with_commas() }
}

expect [signed(1_200), signed(0), signed(-40)] == ["+1,200", "0", "-40"]
