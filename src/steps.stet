// The steps by which a plan is revised, and who gains and loses by each.
part proofs/steps

import ./division { Credits, Weight }
import ./effects { Effect, lists_nobody }
import ./lineage { KeyChange, NameEvent }
import ./outcome { Outcome, names_change_no_award }
import ./plan { Plan, has_one_way_in }
import ./renumbering { id_after_insertion, id_after_removal }
import ./tree { Id, Role }
import ./unit { Unit }
import ./wording { Difference, Phrase }

pub type Action =
  | move(unit: Id, to: Id)
  | set_credits(Credits)
  | set_figures(unit: Id, weight: Weight, role: Role)
  | rename(unit: Id, name: Text)
  | add(unit: Id, project: Unit)
  | withdraw(unit: Id)

pub data Step {
  action: Action,
  // What undoes it.
  opposite: Action,
  // It's kept in words, since a later step may renumber, rename or withdraw the units.
  phrase: Phrase,
  effect: Frozen<Effect>,
  // What the net effect has to follow, unless it's a move or an edit.
  name_event: NameEvent?,
}

pub fn name_events(history: [Frozen<Step>]) -> List<NameEvent> {
  history.filter_map(step => step.name_event)
}

// Whether a step tells the truth about what happened between two outcomes.
pub spec fn Step.is_between(self, before: Outcome, after: Outcome) -> Bool {
  @action.leads(before.plan, after.plan)
    and @opposite.leads(after.plan, before.plan)
    and @effect.is_between(before, after, @action.origins(after.plan))
    and match @action {
      :rename(id, _) => @name_event is some(:rename(keys))
        and before.plan.units[id].has_key(keys.was)
        and after.plan.units[id].has_key(keys.now)
      :withdraw(id) => @name_event is some(:withdrawal(key)) and before.plan.units[id].has_key(key)
      :add(_, project) => @name_event is some(:addition(key)) and project.has_key(key)
      else => @name_event is none
    }
}

// Whether the plans differ in what the action names, and in nothing else.
spec fn Action.leads(self, before: Plan, after: Plan) -> Bool {
  units = before.units
  match self {
    :move(id, parent) => id < units.size
      and has(
        after,
        before.credits,
        units.with_item_at(id, Unit { ..units[id], parent }),
        before.university,
      )
    :set_credits(credits) => has(after, credits, units, before.university)
    :set_figures(id, weight, role) => id < units.size
      and has(
        after,
        before.credits,
        units.with_item_at(id, Unit { ..units[id], weight, role }),
        before.university,
      )
    :rename(id, name) => id < units.size
      and has(
        after,
        before.credits,
        units.with_item_at(id, Unit { ..units[id], name }),
        before.university,
      )
    :add(id, project) => after.has_one_more(before, id) and after.units[id] == project
    :withdraw(id) => before.has_one_more(after, id)
  }
}

spec fn has(plan: Plan, credits: Int, units: [Unit], university: Int) -> Bool {
  plan.credits == credits and plan.units == units and plan.university == university
}

// Returns the outcome after the action, and what it changed. It fails if the plan would break a
// rule.
pub fn make(before: Outcome, action: Action) -> (Outcome, Step) {
  claim if succeeds {
    result.1.action == action and result.1.is_between(before, result.0)
  }

  // Each unit is compared with itself, and only an added project is new.
  claim if succeeds {
    every id, origin in action.origins(result.0.plan) {
      match origin {
        some(was) => if action is :rename(renamed_id, _) and id == renamed_id {
          was == id
        } else {
          before.plan.units[was].name == result.0.plan.units[id].name
        }
        none => action is :add(added_id, _) and id == added_id
      }
    }
  }

  // A move or a withdrawal is never refused.
  claim if action is :move(_, _) | :withdraw(_) { succeeds }

  // After a move, the winners gain exactly what the losers lose.
  claim if succeeds and action is :move(_, _) {
    result.1.effect.total_after == result.1.effect.total_before
      and result.1.effect.winners.is_empty() == result.1.effect.losers.is_empty()
  }

  // A rename changes no figure and no account, so nobody wins or loses.
  claim if succeeds and action is :rename(_, _) {
    before.plan.has_figures_of(result.0.plan)
      and identical(result.0.university, before.university)
      and result.1.effect.is_empty()
      and every gain in result.1.effect.gains { gain == 0 }
  }

  after = Outcome.new(action.apply(before.plan))
  prove if action is :rename(_, _) {
    identical(before.university, after.university)
      and every id in 0..after.plan.units.size { before.award_of(id) == after.award_of(id) }
  } by {
    names_change_no_award(before, after)
  }

  step = Step {
    action,
    opposite: action.opposite(before.plan),
    phrase: action.difference(before.plan).phrase(before.plan, after.plan, :step),
    effect: Frozen.of(effects.between(before, after, action.origins(after.plan))),
    name_event: action.name_event(before.plan, after.plan),
  }

  prove if action is :rename(_, _) { step.effect.is_empty() } by {
    lists_nobody(step.effect, before, after, action.origins(after.plan))
  }

  (after, step)
}

// Returns the outcome before the step, given the one after it.
pub fn Step.undo(self, after: Outcome) -> Outcome {
  claim every before: Outcome {
    if @is_between(before, after) { identical(result, before) }
  }

  plan = @opposite.apply(after.plan) catch _ { panic("the earlier plan kept every rule") }
  prove every other: Plan {
    if @opposite.leads(after.plan, other) { identical(plan, other) }
  } by {
    leads_to_one_plan(@opposite, after.plan, plan, other)
  }

  Outcome.new(plan)
}

fn Action.apply(self, plan: Plan) -> Plan {
  claim if succeeds { @leads(plan, result) }

  match self {
    :move(unit, to) => plan.moved(unit, to)
    :set_credits(credits) => plan.with_credits(credits)
    :set_figures(unit, weight, role) => plan.with_figures(unit, weight, role)
    :rename(unit, name) => plan.renamed(unit, name)
    :add(unit, project) => plan.with_project(unit, project)
    :withdraw(unit) => plan.without_project(unit)
  }
}

fn Action.opposite(self, before: Plan) -> Action {
  match self {
    :move(unit, _) => :move(unit, before.parent_of(unit))
    :set_credits(_) => :set_credits(before.credits)
    :set_figures(unit, _, _) =>
      :set_figures(unit, before.units[unit].weight, before.units[unit].role)
    :rename(unit, _) => :rename(unit, before.units[unit].name)
    :add(unit, _) => :withdraw(unit)
    :withdraw(unit) => :add(unit, before.units[unit])
  }
}

fn Action.name_event(self, before: Plan, after: Plan) -> NameEvent? {
  match self {
    :rename(id, _) => :rename(KeyChange { was: before.units[id].key(), now: after.units[id].key() })
    :withdraw(id) => :withdrawal(before.units[id].key())
    :add(_, project) => :addition(project.key())
    :move(_, _) | :set_credits(_) | :set_figures(_, _, _) => none
  }
}

// The id that each unit had before the action.
fn Action.origins(self, after: Plan) -> List<Id?> { after.ids().map(id => @origin(id)) }

fn Action.origin(self, id: Id) -> Id? {
  match self {
    :move(_, _) | :set_credits(_) | :set_figures(_, _, _) | :rename(_, _) => id
    :add(gap, _) => if id == gap { none } else { id_after_removal(gap, id) }
    :withdraw(gap) => id_after_insertion(gap, id)
  }
}

// The unit that it names, as an id of whichever of its two plans has that unit.
pub fn Action.unit(self, plan: Plan) -> Id {
  match self {
    :move(unit, _)
      | :set_figures(unit, _, _)
      | :rename(unit, _)
      | :add(unit, _)
      | :withdraw(unit) => unit
    :set_credits(_) => plan.university
  }
}

fn Action.difference(self, before: Plan) -> Difference {
  match self {
    :move(id, _) => :moved(id, id)
    :set_credits(_) => :edited(before.university, before.university)
    :set_figures(id, _, _) => :edited(id, id)
    :rename(id, _) => :renamed(id, id)
    :add(id, _) => :added(id)
    :withdraw(id) => :withdrawn(id)
  }
}
