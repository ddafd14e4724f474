// Moving a project or a lab, and who gains and loses by it.
import ./division { Credits }
import ./outcome { Outcome }
import ./tree { Id }

pub data Change { id: Id, before: Credits, after: Credits }

pub fn Change.gain(self) -> Int { @after - @before }

pub data Move {
  unit: Id,
  from: Id,
  to: Id,
  // What every unit gained, by its id. A loss is negative.
  gains: List<Int>,
  // These have only projects, with the largest change first.
  winners: List<Change>,
  losers: List<Change>,
}

// Returns the outcome after the move, and what the move changed.
pub fn make(before: Outcome, unit: Id, to: Id) -> (Outcome, Move) {
  from = before.plan.units[unit].parent else panic("the university isn't moved")
  after = Outcome.new(before.plan.moved(unit, to))
  changes =
    before.plan.ids().map(id => Change { id, before: before.award(id), after: after.award(id) })
  projects = changes.filter(change => before.plan.units[change.id].role is :project(_))
  move = Move {
    unit,
    from,
    to,
    gains: changes.map(change => change.gain()),
    winners: projects.filter(change => change.gain() > 0).sorted_by(change => -change.gain()),
    losers: projects.filter(change => change.gain() < 0).sorted_by(change => change.gain()),
  }

  (after, move)
}

// Returns the outcome before the move, given the one after it.
pub fn Move.undo(self, after: Outcome) -> Outcome { Outcome.new(after.plan.moved(@unit, @from)) }

// As in "Kelp from Botany to Marine Biology".
pub fn Move.route(self, outcome: Outcome) -> Text {
  "{outcome.name(@unit)} from {outcome.name(@from)} to {outcome.name(@to)}"
}
