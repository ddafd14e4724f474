// Moving a project or a lab, and who gains and loses by it.
import ./effects { Effect }
import ./outcome { Outcome }
import ./plan { Plan, Unit }
import ./tree { Id }

pub data Move { unit: Id, from: Id, to: Id, effect: Frozen<Effect> }

// Whether a move tells the truth about what happened between two outcomes.
pub spec fn Move.is_between(self, before: Outcome, after: Outcome) -> Bool {
  @changes_one_parent(before.plan, after.plan)
    and @effect.is_between(before, after, origins(before.plan))
}

spec fn Move.changes_one_parent(self, before: Plan, after: Plan) -> Bool {
  @unit < before.units.size
    and before.units[@unit].parent == @from
    and after.units == before.units.with_item_at(@unit, Unit { ..before.units[@unit], parent: @to })
    and after.credits == before.credits
    and after.university == before.university
}

// Every unit keeps its id.
fn origins(plan: Plan) -> List<Id?> { List.filled_by(plan.units.size, id => some(Id(id))) }

// Returns the outcome after the move, and what the move changed.
pub fn make(before: Outcome, unit: Id, to: Id) -> (Outcome, Move) {
  claim result.1.unit == unit and result.1.to == to
  claim result.1.is_between(before, result.0)

  // The total stays, so the winners gain exactly what the losers lose.
  claim result.1.effect.total_after == result.1.effect.total_before

  from = before.plan.units[unit].parent else panic("the university isn't moved")
  after = Outcome.new(before.plan.moved(unit, to))
  effect = effects.between(before, after, origins(before.plan))
  (after, Move { unit, from, to, effect: Frozen.of(effect) })
}

// Returns the outcome before the move, given the one after it.
pub fn Move.undo(self, after: Outcome) -> Outcome {
  claim every before: Outcome {
    if @is_between(before, after) { identical(result, before) }
  }

  Outcome.new(after.plan.moved(@unit, @from))
}

// As in "Kelp from Botany to Marine Biology".
pub fn Move.route(self, outcome: Outcome) -> Text {
  "{outcome.name(@unit)} from {outcome.name(@from)} to {outcome.name(@to)}"
}
