// Why the lists that moves.stet filters and sorts are complete.
part of moves

proof fn is_complete(
  listed: [Change],
  direction: Direction,
  changes: [Change],
  projects: [Change],
  before: Outcome,
  after: Outcome,
) {
  require changes.size == before.plan.units.size
  require every id, change in changes { change.id == id and change.is_real(before, after) }
  require projects == changes.filter(change => before.plan.units[change.id].role is :project(_))
  require is_permutation(listed, projects.filter(change => direction.distance(change.gain()) > 0))
  require has_largest_first(listed, direction)

  claim lists_all(listed, direction, before, after)

  prove every change in listed { change.is_real(before, after) }
  prove every id, unit in before.plan.units {
    listed.count(change => change.id == id)
      == Int(unit.role is :project(_) and direction.distance(real_gain(id, before, after)) > 0)
  } by {
    prove listed.count(change => change.id == id) == listed.count_of(changes[id])
    prove changes.count_of(changes[id]) == 1
  }
}
