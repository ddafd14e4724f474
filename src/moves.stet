// Moving a project or a lab, and who gains and loses by it.
part proofs/moves

import ./division { Credits }
import ./outcome { Outcome, projects_get_everything }
import ./plan { Plan, Unit }
import ./tree { Id }

pub data Change { id: Id, before: Credits, after: Credits }

pub fn Change.gain(self) -> Int { @after - @before }

pub data Move {
  unit: Id,
  from: Id,
  to: Id,
  // What every unit gained, by its id. A loss is negative.
  gains: List<Int>,
  // These have only projects, with the largest change first.
  winners: List<Change>,
  losers: List<Change>,
}

// Whether a move tells the truth about what happened between two outcomes.
pub spec fn Move.is_between(self, before: Outcome, after: Outcome) -> Bool {
  @changes_one_parent(before.plan, after.plan)
    and @gains == range_list(0, before.plan.units.size).map(id => real_gain(id, before, after))
    and lists_all(@winners, :up, before, after)
    and lists_all(@losers, :down, before, after)
}

spec fn Move.changes_one_parent(self, before: Plan, after: Plan) -> Bool {
  @unit < before.units.size
    and before.units[@unit].parent == @from
    and after.units == before.units.with_item_at(@unit, Unit { ..before.units[@unit], parent: @to })
    and after.credits == before.credits
    and after.university == before.university
}

spec fn real_gain(id: Int, before: Outcome, after: Outcome) -> Int {
  after.award_of(id) - before.award_of(id)
}

spec type Direction = up | down

spec fn Direction.distance(self, gain: Int) -> Int {
  if self is :up { gain } else { -gain }
}

// Whether the list has each project whose award went in this direction, once and with its real
// awards. It has nothing else, and the largest change is first.
spec fn lists_all(listed: [Change], direction: Direction, before: Outcome, after: Outcome) -> Bool {
  are_real = every change in listed { change.is_real(before, after) }
  has_each_once = every id, unit in before.plan.units {
    listed.count(change => change.id == id)
      == Int(unit.role is :project(_) and direction.distance(real_gain(id, before, after)) > 0)
  }

  are_real and has_each_once and has_largest_first(listed, direction)
}

spec fn Change.is_real(self, before: Outcome, after: Outcome) -> Bool {
  @id < before.plan.units.size and @before == before.award_of(@id) and @after == after.award_of(@id)
}

spec fn has_largest_first(listed: [Change], direction: Direction) -> Bool {
  every i in 1..listed.size {
    direction.distance(listed[i - 1].gain()) >= direction.distance(listed[i].gain())
  }
}

// Returns the outcome after the move, and what the move changed.
pub fn make(before: Outcome, unit: Id, to: Id) -> (Outcome, Move) {
  claim result.1.unit == unit and result.1.to == to
  claim result.1.is_between(before, result.0)

  // The winners gain exactly what the losers lose, so there's never one list without the other.
  claim result.1.winners.sum(change => change.gain())
    == -result.1.losers.sum(change => change.gain())
  claim result.1.winners.is_empty() == result.1.losers.is_empty()

  from = before.plan.units[unit].parent else panic("the university isn't moved")
  after = Outcome.new(before.plan.moved(unit, to))
  changes =
    before.plan.ids().map(id => Change { id, before: before.award(id), after: after.award(id) })
  projects = changes.filter(change => before.plan.units[change.id].role is :project(_))
  move = Move {
    unit,
    from,
    to,
    gains: changes.map(change => change.gain()),
    winners: projects.filter(change => change.gain() > 0).sorted_by(change => -change.gain()),
    losers: projects.filter(change => change.gain() < 0).sorted_by(change => change.gain()),
  }

  proof is_complete(move.winners, :up, changes, projects, before, after)
  proof is_complete(move.losers, :down, changes, projects, before, after)
  proof gains_cancel_out(changes, projects, before, after)
  proof splits_by_sign(projects, move.winners, move.losers)
  (after, move)
}

// Returns the outcome before the move, given the one after it.
pub fn Move.undo(self, after: Outcome) -> Outcome {
  claim every before: Outcome {
    if @is_between(before, after) { identical(result, before) }
  }

  Outcome.new(after.plan.moved(@unit, @from))
}

// As in "Kelp from Botany to Marine Biology".
pub fn Move.route(self, outcome: Outcome) -> Text {
  "{outcome.name(@unit)} from {outcome.name(@from)} to {outcome.name(@to)}"
}
