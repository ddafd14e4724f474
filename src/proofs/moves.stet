// Why the lists that moves.stet filters and sorts are complete.
part of moves

proof fn is_complete(
  listed: [Change],
  direction: Direction,
  changes: [Change],
  projects: [Change],
  before: Outcome,
  after: Outcome,
) {
  require changes.size == before.plan.units.size
  require every id, change in changes { change.id == id and change.is_real(before, after) }
  require projects == changes.filter(change => before.plan.units[change.id].role is :project(_))
  require is_permutation(listed, projects.filter(change => direction.distance(change.gain()) > 0))
  require has_largest_first(listed, direction)

  claim lists_all(listed, direction, before, after)

  prove every change in listed { change.is_real(before, after) }
  prove every id, unit in before.plan.units {
    listed.count(change => change.id == id)
      == Int(unit.role is :project(_) and direction.distance(real_gain(id, before, after)) > 0)
  } by {
    prove listed.count(change => change.id == id) == listed.count_of(changes[id])
    prove changes.count_of(changes[id]) == 1
  }
}

proof fn gains_cancel_out(changes: [Change], projects: [Change], before: Outcome, after: Outcome) {
  require changes.size == before.plan.units.size
  require every id, change in changes { change.id == id and change.is_real(before, after) }
  require projects == changes.filter(change => before.plan.units[change.id].role is :project(_))
  require after.plan.credits == before.plan.credits
  require after.plan.units.map(unit => unit.role) == before.plan.units.map(unit => unit.role)

  claim projects.sum(change => change.gain()) == 0

  projects_get_everything(before)
  projects_get_everything(after)
  prove after.plan.capacity() == before.plan.capacity()
  prove projects.sum(change => change.before) == before.project_awards().sum()
  prove projects.sum(change => change.after) == after.project_awards().sum()
}

proof fn splits_by_sign(projects: [Change], winners: [Change], losers: [Change]) {
  require is_permutation(winners, projects.filter(change => change.gain() > 0))
  require is_permutation(losers, projects.filter(change => change.gain() < 0))

  claim winners.sum(change => change.gain()) + losers.sum(change => change.gain())
    == projects.sum(change => change.gain())
  claim winners.sum(change => change.gain()) >= winners.size
  claim losers.sum(change => change.gain()) <= -losers.size
}
