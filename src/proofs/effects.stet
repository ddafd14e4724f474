// Why the lists that effects.stet filters and sorts are complete, and add up.
part of effects

// Whether there's a real change for each unit of the later plan, and for each that's gone from it.
spec fn has_each_once(changes: [Change], before: Outcome, after: Outcome, origins: [Id?]) -> Bool {
  (every change in changes { change.is_real(before, after, origins) })
    and (every id in 0..origins.size { changes.count(change => change.is_present_as(id)) == 1 })
    and every id in 0..before.plan.units.size {
      changes.count(change => change.is_withdrawn_as(id)) == Int(not is_origin(id, origins))
    }
}

spec fn project_gain(change: Change, before: Plan, after: Plan) -> Int {
  if change.is_of_project(before, after) { change.gain() } else { 0 }
}

proof fn together_have_each_once(
  present: [Change],
  withdrawn: [Change],
  before: Outcome,
  after: Outcome,
  origins: [Id?],
) {
  require are_present(present, before, after, origins),
    are_withdrawn(withdrawn, before, after, origins)

  claim has_each_once(present + withdrawn, before, after, origins)

  prove every id in 0..origins.size {
    (present + withdrawn).count(change => change.is_present_as(id)) == 1
  } by {
    prove withdrawn.count(change => change.is_present_as(id)) == 0
    prove present.count(change => change.is_present_as(id)) == present.count_of(present[id])
    prove present.count_of(present[id]) == 1
  }

  prove every id in 0..before.plan.units.size {
    (present + withdrawn).count(change => change.is_withdrawn_as(id))
      == Int(not is_origin(id, origins))
  } by {
    prove present.count(change => change.is_withdrawn_as(id)) == 0
    gone = unclaimed(origins, before.plan.units.size)
    prove withdrawn.count(change => change.is_withdrawn_as(id)) == gone.count_of(id)
    is_once_in_range(id, before.plan.units.size)
    prove gone.count_of(id) == Int(not is_origin(id, origins))
  }
}

spec fn are_present(changes: [Change], before: Outcome, after: Outcome, origins: [Id?]) -> Bool {
  changes.size == origins.size and every id, change in changes {
    change.is_present_as(id) and change.is_real(before, after, origins)
  }
}

spec fn are_withdrawn(changes: [Change], before: Outcome, after: Outcome, origins: [Id?]) -> Bool {
  gone = unclaimed(origins, before.plan.units.size)
  changes.size == gone.size and every i, change in changes {
    change.is_withdrawn_as(gone[i]) and change.is_real(before, after, origins)
  }
}

proof fn is_complete(
  listed: [Change],
  direction: Direction,
  changes: [Change],
  projects: [Change],
  before: Outcome,
  after: Outcome,
  origins: [Id?],
) {
  require origins.size == after.plan.units.size, has_each_once(changes, before, after, origins)
  require projects == changes.filter(change => change.is_of_project(before.plan, after.plan))
  require is_permutation(listed, projects.filter(change => direction.distance(change.gain()) > 0))
  require has_largest_first(listed, direction)

  claim lists_all(listed, direction, before, after, origins)

  kept = changes.filter(change => belongs(change, direction, before.plan, after.plan))
  prove is_permutation(listed, kept)
  prove every change in listed { change.is_real(before, after, origins) }
  prove every id, unit in after.plan.units {
    listed.count(change => change.is_present_as(id)) == Int(
      unit.role is :project(_) and direction.distance(real_gain(id, before, after, origins)) > 0
    )
  } by {
    is_listed =
      unit.role is :project(_) and direction.distance(real_gain(id, before, after, origins)) > 0
    prove every change in changes {
      if change.is_present_as(id) {
        belongs(change, direction, before.plan, after.plan) == is_listed
      }
    }

    prove listed.count(change => change.is_present_as(id))
      == kept.count(change => change.is_present_as(id))
    if is_listed {
      prove kept.count(change => change.is_present_as(id))
        == changes.count(change => change.is_present_as(id))
    } else {
      prove kept.count(change => change.is_present_as(id)) == 0
    }
  }

  prove every id, unit in before.plan.units {
    listed.count(change => change.is_withdrawn_as(id)) == Int(
      unit.role is :project(_)
        and not is_origin(id, origins)
        and direction.distance(-before.award_of(id)) > 0
    )
  } by {
    is_listed = unit.role is :project(_) and direction.distance(-before.award_of(id)) > 0
    prove every change in changes {
      if change.is_withdrawn_as(id) {
        belongs(change, direction, before.plan, after.plan) == is_listed
      }
    }

    prove listed.count(change => change.is_withdrawn_as(id))
      == kept.count(change => change.is_withdrawn_as(id))
    if is_listed {
      prove kept.count(change => change.is_withdrawn_as(id))
        == changes.count(change => change.is_withdrawn_as(id))
    } else {
      prove kept.count(change => change.is_withdrawn_as(id)) == 0
    }
  }
}

spec fn belongs(change: Change, direction: Direction, before: Plan, after: Plan) -> Bool {
  change.is_of_project(before, after) and direction.distance(change.gain()) > 0
}

proof fn gains_add_up(
  present: [Change],
  withdrawn: [Change],
  before: Outcome,
  after: Outcome,
  origins: [Id?],
) {
  require are_origins(origins, before.plan, after.plan)
  require are_present(present, before, after, origins),
    are_withdrawn(withdrawn, before, after, origins)

  claim (present + withdrawn).sum(change => project_gain(change, before.plan, after.plan))
    == after.university.award - before.university.award

  (was, now) = (before.project_awards(), after.project_awards())
  gone = unclaimed(origins, was.size)
  projects_get_everything(before)
  projects_get_everything(after)
  counts_each_once(origins, was)
  prove every id, change in present {
    project_gain(change, before.plan, after.plan) == now[id] - figure_of(was, origins[id])
  }

  prove present.sum(change => project_gain(change, before.plan, after.plan))
    == now.sum() - origins.sum(origin => figure_of(was, origin))
  prove every i, change in withdrawn {
    project_gain(change, before.plan, after.plan) == -figure_at(was, gone[i])
  }
}

spec fn figure_of(figures: [Int], id: Id?) -> Int {
  if id is some(found) { figure_at(figures, found) } else { 0 }
}

// Each earlier figure is either one unit's origin or left out, so none is counted twice or missed.
proof fn counts_each_once(origins: [Id?], figures: [Int]) {
  require every id, origin in origins {
    if origin is some(was) {
      was < figures.size and every other in 0..id { origins[other] != was }
    }
  }

  claim origins.sum(origin => figure_of(figures, origin))
      + unclaimed(origins, figures.size).sum(id => figure_at(figures, id))
    == figures.sum()

  prove cleared(figures, origins)
    == range_list(0, figures.size)
      .map(id => if is_origin(id, origins) { 0 } else { figure_at(figures, id) })

  clearing_subtracts(origins, figures)
}

spec fn cleared(figures: [Int], origins: [Id?]) -> [Int] {
  claim result.size == figures.size
  claim every id, figure in figures {
    result[id] == if is_origin(id, origins) { 0 } else { figure }
  }

  if origins.is_empty() { return figures }

  earlier = cleared(figures, origins[..origins.size - 1])
  if origins[origins.size - 1] is some(id) and id < figures.size {
    earlier.with_item_at(id, 0)
  } else {
    earlier
  }
}

proof fn clearing_subtracts(origins: [Id?], figures: [Int]) {
  require every id, origin in origins {
    if origin is some(was) {
      was < figures.size and every other in 0..id { origins[other] != was }
    }
  }

  claim cleared(figures, origins).sum()
    == figures.sum() - origins.sum(origin => figure_of(figures, origin))

  if not origins.is_empty() { clearing_subtracts(origins[..origins.size - 1], figures) }
}

proof fn splits_by_sign(projects: [Change], winners: [Change], losers: [Change]) {
  require is_permutation(winners, projects.filter(change => change.gain() > 0))
  require is_permutation(losers, projects.filter(change => change.gain() < 0))

  claim winners.sum(change => change.gain()) + losers.sum(change => change.gain())
    == projects.sum(change => change.gain())
  claim winners.sum(change => change.gain()) >= winners.size
  claim losers.sum(change => change.gain()) <= -losers.size
}

// If every unit is still there with the same award, there's nobody to list.
pub proof fn lists_nobody(effect: Effect, before: Outcome, after: Outcome, origins: [Id?]) {
  require effect.is_between(before, after, origins), origins.size == before.plan.units.size
  require origins.size == after.plan.units.size
  require every id, origin in origins {
    origin is some(was) and was == id and before.award_of(id) == after.award_of(id)
  }

  claim effect.is_empty() and every gain in effect.gains { gain == 0 }

  has_nobody(effect.winners, :up, before, after, origins)
  has_nobody(effect.losers, :down, before, after, origins)
}

proof fn has_nobody(
  listed: [Change],
  direction: Direction,
  before: Outcome,
  after: Outcome,
  origins: [Id?],
) {
  require lists_all(listed, direction, before, after, origins)
  require origins.size == before.plan.units.size, origins.size == after.plan.units.size
  require every id in 0..origins.size {
    is_same_id(origins[id], id) and real_gain(id, before, after, origins) == 0
  }

  claim listed.is_empty()
}
