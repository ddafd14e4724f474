// The state of the interface, and what the administrator can do to it. It uses no ports.
import ./cells { Mistake }
import ./effects { Effect }
import ./forms { Field, Form }
import ./lineage { counterparts }
import ./outcome { Outcome }
import ./outline { Row, ids_of }
import ./plan { NameTaken, Plan, Unaffordable }
import ./renumbering { id_after_removal }
import ./rewriting { Memory }
import ./steps { Action, Step, name_events }
import ./tree { Id, depth }
import ./unit { Serial }

// A step that's been worked out, and the outcome that it would lead to.
pub data Trial { outcome: Frozen<Outcome>, step: Frozen<Step> }

// What the typing in a form comes to.
pub type Verdict = ready(Trial) | unchanged | refused(reason: Text)

// What she has chosen, and what it comes to. Only a form can fail to give a step.
pub type Choice =
  | destination(among: Frozen<List<Id>>, position: Size, trial: Trial)
  | withdrawal(Trial)
  | form(Form, Verdict)

// A step that's being tried out. Nothing has changed until it's confirmed.
pub data Preview {
  // The unit that was selected when it began.
  unit: Id,
  choice: Choice,
}

// Whether the action is the one that's been chosen for this unit.
spec fn Preview.asks_for(self, action: Action, plan: Plan) -> Bool {
  match @choice {
    :destination(among, position, _) =>
      among.get(position) is some(to) and action == :move(@unit, to)
    :withdrawal(_) => action == :withdraw(@unit)
    :form(form, _) => form.purpose.is_served_by(action, plan)
  }
}

// What's below the tree.
pub type Panel = why | last_step | net(Frozen<Effect>) | preview(Preview)

// The step that Enter would make.
fn Panel.trial(self) -> Trial? {
  :preview(preview) = self else return none
  match preview.choice {
    :destination(_, _, trial) | :withdrawal(trial) | :form(_, :ready(trial)) => trial
    :form(_, :unchanged | :refused(_)) => none
  }
}

pub fn Panel.form(self) -> Form? {
  if self is :preview(preview) and preview.choice is :form(form, _) { form } else { none }
}

pub type Question = replace_statement(file_name: Text) | quit_unsaved

pub data Notice { text: Text, is_problem: Bool }

// A write that failed. Its text is none if it didn't get as far as having one.
pub data Attempt { plan: Frozen<Plan>, text: Text? }

// The event loop copies this for every key, so whatever grows with the plan is frozen.
pub type App {
  pub readonly outcome: Frozen<Outcome>,
  // The outcome before any step, whatever has been written since.
  pub readonly opened: Frozen<Outcome>,
  // The plan that the file holds.
  pub readonly saved: Frozen<Plan>,
  // The writes that have failed since. A write can fail after it has replaced the file.
  pub readonly in_doubt: List<Frozen<Attempt>> = [],
  pub readonly memory: Frozen<Memory> = Frozen.of(Memory.new()),
  // The steps that led to `outcome`, oldest first.
  pub readonly history: List<Frozen<Step>> = [],
  // The outcome before each of those steps.
  earlier: ProofOnly<List<Frozen<Outcome>>> = proof_only([]),
  pub readonly panel: Panel = :why,
  // The rows of the outcome that's shown, which may be a preview's.
  pub readonly rows: Frozen<List<Row>>,
  pub readonly selected_row: Size = 0,
  // An undo doesn't give a serial back, since its row may be in the file.
  next_serial: Serial,
  pub notice: Notice? = none,
  pub question: Question? = none,
}
  // A preview is of the step that's been chosen, from the outcome as it now is.
  claim if @panel is :preview(preview) and @panel.trial() is some(trial) {
    trial.step.is_between(@outcome, trial.outcome)
      and preview.asks_for(trial.step.action, @outcome.plan)
  }

  // The history tells the truth about every step that led here.
  claim @earlier.size == @history.size
  claim every i, step in @history {
    step.is_between(@earlier[i], if i + 1 < @earlier.size { @earlier[i + 1] } else { @outcome })
  }

  // The net effect is against the plan that the history starts from, and is never out of date.
  claim identical(@opened, @earlier.first() else @outcome)
  claim if @panel is :net(effect) {
    effect.is_between(
      @opened,
      @outcome,
      counterparts(@opened.plan, @outcome.plan, name_events(@history)),
    )
  }

  // The rows are never left over from another tree.
  claim ids_of(@rows) == (@panel.trial()?.outcome else @outcome).university.node.ids()
  claim @selected_row < @rows.size

pub fn App.new(take plan: Plan) -> App {
  next_serial = plan.units.size
  outcome = Frozen.of(Outcome.new(plan))
  App {
    outcome,
    opened: outcome,
    saved: Frozen.of(plan),
    rows: Frozen.of(outline.rows(outcome)),
    next_serial,
  }
}

pub fn App.tell(edit self, text: Str) { @notice = Notice { text, is_problem: false } }

pub fn App.warn(edit self, text: Str) { @notice = Notice { text, is_problem: true } }

pub fn App.shown_outcome(self) -> Frozen<Outcome> { @panel.trial()?.outcome else @outcome }

// The step that's being previewed, or else the last one.
pub fn App.shown_step(self) -> Frozen<Step>? {
  if @panel is :preview(_) { @panel.trial()?.step } else { @history.last() }
}

// The gains and losses that the tree shows.
pub fn App.shown_effect(self) -> Frozen<Effect>? {
  if @panel is :net(effect) { effect } else { @shown_step()?.effect }
}

pub fn App.selected(self) -> Id { @rows[@selected_row].id }

// During a preview, the selection stays on the step's unit.
pub fn App.select_row(edit self, row: Size) {
  require row < @rows.size

  if row == @selected_row or @panel is :preview(_) { return }

  @selected_row = row

  // The net effect stays, so that she can scroll through its column of the tree.
  if @panel is :last_step { @panel = :why }
}

// Lays the rows out again, and finds a unit wherever it now is.
fn rows_and_position(outcome: Outcome, id: Id) -> (Frozen<List<Row>>, Size) {
  rows = outline.rows(outcome)
  position = rows.find_where(row => row.id == id) else panic("every unit has a row")
  (Frozen.of(rows), position)
}

pub fn App.start_move(edit self) {
  claim identical(@outcome, old @outcome)
  claim if old @panel is not :preview(_) and @panel is :preview(now) {
    now.unit == old @rows[@selected_row].id and now.choice is :destination(_, _, _)
  }

  // Whatever has somewhere else to go can be moved.
  claim if (old self).has_destination() { @panel is :preview(_) }

  unit = @selected()
  if @outcome.plan.units[unit].role is :branch(:university | :faculty) {
    return @warn("Select a project or a lab to move.")
  }

  destinations = @outcome.plan.destinations(unit)
  if destinations.is_empty() { return @warn("There's nowhere else for it to go.") }

  @preview_move(unit, Frozen.of(destinations), 0)
}

// Whether there's a unit one level above the selected one, other than its parent.
spec fn App.has_destination(self) -> Bool {
  unit = @outcome.plan.units.get(@rows[@selected_row].id) else return false
  any id, other in @outcome.plan.units {
    depth(other.role) == depth(unit.role) - 1 and unit.parent != id
  }
}

pub fn App.try_destination(edit self, position: Size) {
  claim identical(@outcome, old @outcome)
  claim if old @panel is :preview(shown) and shown.choice is :destination(_, _, _) {
    @panel is :preview(now)
      and now.unit == shown.unit
      and now.choice is :destination(_, tried, _)
      and tried == position
  }

  if @panel is :preview(preview)
      and preview.choice is :destination(among, tried, _)
      and tried != position {
    @preview_move(preview.unit, among, position)
  }
}

fn App.preview_move(edit self, unit: Id, take among: Frozen<List<Id>>, position: Size) {
  trial = try_out(@outcome, :move(unit, among[position])) catch _ {
    panic("a move is never refused")
  }

  (@rows, @selected_row) = rows_and_position(trial.outcome, unit)
  @panel = :preview(Preview { unit, choice: :destination(among, position, trial) })
}

fn try_out(outcome: Outcome, action: Action) -> Trial {
  (after, step) = steps.make(outcome, action)
  Trial { outcome: Frozen.of(after), step: Frozen.of(step) }
}

pub fn App.start_withdrawal(edit self) {
  claim identical(@outcome, old @outcome)
  claim if (old @outcome.plan.units.get(@rows[@selected_row].id))?.role is some(:project(_)) {
    @panel is :preview(now)
      and now.unit == old @rows[@selected_row].id
      and now.choice is :withdrawal(_)
  }

  unit = @selected()
  if @outcome.plan.units[unit].role is not :project(_) {
    return @warn("Select a project to withdraw.")
  }

  trial = try_out(@outcome, :withdraw(unit)) catch _ { panic("a withdrawal is never refused") }
  above = id_after_removal(unit, @rows[@selected_row - 1].id)
  (@rows, @selected_row) = rows_and_position(trial.outcome, above)
  @panel = :preview(Preview { unit, choice: :withdrawal(trial) })
}

pub fn App.start_edit(edit self) {
  claim identical(@outcome, old @outcome)
  claim @panel.form() is some(form) and form.purpose == :new_figures(old @rows[@selected_row].id)

  unit = @selected()
  @preview_form(unit, Form.new(:new_figures(unit), @outcome.plan))
}

pub fn App.start_rename(edit self) {
  claim identical(@outcome, old @outcome)
  claim @panel.form() is some(form) and form.purpose == :new_name(old @rows[@selected_row].id)

  unit = @selected()
  @preview_form(unit, Form.new(:new_name(unit), @outcome.plan))
}

pub fn App.start_addition(edit self) {
  claim identical(@outcome, old @outcome)

  // It's for the selected lab, or for the selected project's.
  spec id = old @rows[@selected_row].id
  claim if @outcome.plan.units.get(id) is some(unit) and depth(unit.role) >= 2 {
    @panel.form() is some(form)
      and form.purpose is :new_project(lab, _)
      and if unit.role is :project(_) { unit.parent == lab } else { id == lab }
  }

  unit = @selected()
  lab = match @outcome.plan.units[unit].role {
    :project(_) => @outcome.plan.parent_of(unit)
    :branch(:lab) => unit
    :branch(_) => return @warn("Select a lab, or one of its projects, to add a project to it.")
  }

  form = Form.new(:new_project(lab, @next_serial), @outcome.plan)
  @next_serial += 1
  @preview_form(unit, form)
}

// Previews what she has now typed.
pub fn App.retype(edit self, take fields: List<Field>) {
  claim identical(@outcome, old @outcome)
  claim if (old @panel).form() is some(shown) { @panel.form() == Form { ..shown, fields } }

  if @panel is :preview(preview) and preview.choice is :form(form, _) and form.fields != fields {
    @preview_form(preview.unit, Form { purpose: form.purpose, fields })
  }
}

fn App.preview_form(edit self, unit: Id, take form: Form) {
  verdict: Verdict = {
    if form.action(@outcome.plan) is some(action) {
      :ready(try_out(@outcome, action))
    } else {
      :unchanged
    }
  } catch e {
    :refused(match e {
      Mistake(mistake) => mistake.message
      Unaffordable(reason) => cells.explain(reason).message
      NameTaken(namesake) => "there's already a {namesake.kind.name} called \"{namesake.name}\""
    })
  }

  (@rows, @selected_row) = if verdict is :ready(trial) {
    rows_and_position(trial.outcome, trial.step.action.unit(trial.outcome.plan))
  } else {
    rows_and_position(@outcome, unit)
  }

  @panel = :preview(Preview { unit, choice: :form(form, verdict) })
}

pub fn App.confirm(edit self) {
  // The step that's made is the one that was previewed, and without one nothing changes.
  claim match (old @panel).trial() {
    some(shown) =>
      identical(@outcome, shown.outcome) and identical(@history, old @history + [shown.step])
    none => identical(@outcome, old @outcome) and identical(@history, old @history)
  }

  // What's refused stays there to be corrected.
  claim if old @panel is :preview(shown) and shown.choice is :form(_, :refused(_)) {
    identical(@panel, old @panel)
  }

  :preview(preview) = @panel else return
  trial = match preview.choice {
    :destination(_, _, ready) | :withdrawal(ready) | :form(_, :ready(ready)) => ready
    :form(_, :refused(reason)) => return @warn("Refused: {reason}.")
    :form(form, :unchanged) => {
      words = form.words()
      @panel = :why
      return @tell(words.left_unchanged)
    }
  }

  @earlier = proof_only(@earlier + [@outcome])
  @outcome = trial.outcome
  @history.push(trial.step)
  @panel = :last_step
}

pub fn App.cancel(edit self) {
  claim identical(@outcome, old @outcome) and identical(@history, old @history)
  claim @panel is not :preview(_)

  :preview(preview) = @panel else return
  (@rows, @selected_row) = rows_and_position(@outcome, preview.unit)
  @panel = :why
}

pub fn App.undo(edit self) {
  // Everything is as it was before the last step.
  claim identical(@outcome, (old @earlier).last() else old @outcome)

  step = @history.pop() else return @warn("There's no step to undo.")
  @outcome = Frozen.of(step.undo(@outcome))
  @earlier = proof_only(@earlier[..@history.size])
  @panel = :why
  unit = match step.action {
    :add(id, project) => id_after_removal(id, project.parent else panic("a project has a lab"))
    else => step.action.unit(@outcome.plan)
  }

  (@rows, @selected_row) = rows_and_position(@outcome, unit)
  @tell("Undid {step.phrase.as_noun()}.")
}

// A preview has rows of its own, so it has to be confirmed or canceled first.
pub fn App.toggle_last_step(edit self) {
  if @panel is :preview(_) { return }
  if @history.is_empty() { return @warn("Nothing has been changed yet.") }

  @panel = if @panel is :last_step { :why } else { :last_step }
}

pub fn App.toggle_net(edit self) {
  claim identical(@outcome, old @outcome)
  claim if old @panel is :why | :last_step { @panel is :net(_) }

  if @panel is :preview(_) { return }

  @panel = if @panel is :net(_) {
    :why
  } else {
    :net(Frozen.of(effects.net(@opened, @outcome, name_events(@history))))
  }
}

// What the file may hold, if nobody else has changed it.
pub fn App.plans_on_disk(self) -> List<Frozen<Plan>> {
  [@saved] + @in_doubt.map(attempt => attempt.plan)
}

pub fn App.has_unsaved(self) -> Bool {
  // No step is taken for saved while the file may lack it.
  claim result
    == (@saved.value != @outcome.plan
      or any attempt in @in_doubt { attempt.plan.value != @outcome.plan })

  @plans_on_disk().any(plan => plan.value != @outcome.plan)
}

pub fn App.mark_saved(edit self, take memory: Memory) {
  @saved = Frozen.of(@outcome.plan)
  @in_doubt.clear()
  @memory = Frozen.of(memory)
}

pub fn App.mark_in_doubt(edit self, take text: Text?, take memory: Memory) {
  @in_doubt.push_unique(Frozen.of(Attempt { plan: Frozen.of(@outcome.plan), text }))
  @memory = Frozen.of(memory)
}
