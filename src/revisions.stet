// The plans that one step can make from another. It's a part of plan so that it can build a Plan
// without checking again the rules that a revision is proved to keep.
part of plan

// The units that this one could move to, in the plan's order.
pub fn Plan.destinations(self, id: Id) -> List<Id> {
  // They're all the units one level up, apart from its parent.
  claim every other in 0..@units.size {
    result.has(other)
      == (depth(@units[other].role) == depth(@units[id].role) - 1 and @units[id].parent != other)
  }

  claim every other in result { other < @units.size }

  unit = @units[id]
  @ids().filter(other => can_hold(@units[other].role, unit.role) and unit.parent != other)
}

pub fn Plan.moved(self, id: Id, parent: Id) -> Plan {
  require id < @units.size, parent < @units.size, can_hold(@units[parent].role, @units[id].role)

  // One parent changes, and nothing else.
  claim result.units == @units.with_item_at(id, Unit { ..@units[id], parent })
  claim result.credits == @credits and result.university == @university

  var units = copy @units
  units[id].parent = parent
  Plan { credits: @credits, units, university: @university }
}

pub fn Plan.with_credits(self, credits: Credits) -> Plan {
  claim fails == (@units.sum(unit => guaranteed_to(unit.role)) > credits)
  claim if succeeds {
    result.credits == credits and result.units == @units and result.university == @university
  }

  Plan.new(credits, copy @units, @university)
}

// A project's needs are in its role.
pub fn Plan.with_figures(self, id: Id, weight: Weight, role: Role) -> Plan {
  require id < @units.size, role.kind() == @units[id].role.kind()

  claim fails == @is_overdrawn_by(
    guaranteed_to(role) - guaranteed_to(@units[id].role),
    requested_by(role) - requested_by(@units[id].role),
  )
  claim if succeeds {
    result.units == @units.with_item_at(id, Unit { ..@units[id], weight, role })
      and result.credits == @credits
      and result.university == @university
  }

  var units = copy @units
  units[id].weight = weight
  units[id].role = role
  Plan.new(@credits, units, @university)
}

// Whether that much more would put the guarantees above the credits, or the requests above an Int.
spec fn Plan.is_overdrawn_by(self, guaranteed: Int, requested: Int) -> Bool {
  @units.sum(unit => guaranteed_to(unit.role)) + guaranteed > @credits
    or @units.sum(unit => requested_by(unit.role)) + requested > Int.max_value()
}

// `name` is as the plan has it.
pub data NameTaken { kind: Kind, name: Text }

// Fails if a unit has this key, other than the one at `own_id`.
fn Plan.check_name_is_free(self, key: Key, own_id: Id?) {
  claim fails == any id, unit in @units { own_id != id and unit.has_key(key) }

  for id, unit in @units {
    if own_id != id and unit.key() == key { fail NameTaken { kind: key.kind, name: unit.name } }
  }
}

pub fn Plan.renamed(self, id: Id, name: Str) -> Plan {
  require id < @units.size

  // It's refused only if another unit of its kind has the name. Its own doesn't count.
  claim fails == any other, unit in @units {
    other != id and unit.is_namesake_of(Unit { ..@units[id], name })
  }

  // One name changes, and nothing else.
  claim if succeeds {
    result.units == @units.with_item_at(id, Unit { ..@units[id], name })
      and result.credits == @credits
      and result.university == @university
  }

  @check_name_is_free(key_of(@units[id].role, name), id)
  var units = copy @units
  units[id].name = name
  Plan { credits: @credits, units, university: @university }
}

// Puts a project in at this id. Its parent is an id of the plan that's returned.
pub fn Plan.with_project(self, id: Id, take project: Unit) -> Plan {
  require id <= @units.size, project.role is :project(_)

  claim fails
    == ((any unit in @units { unit.is_namesake_of(project) })
      or @is_overdrawn_by(guaranteed_to(project.role), requested_by(project.role)))
  claim if succeeds {
    result.has_one_more(self, id) and result.units[id] == project
  }

  @check_name_is_free(project.key(), none)
  var units = @units.map(unit => Unit {
    ..unit,
    parent: unit.parent.map(each => id_after_insertion(id, each)),
  })

  units.insert(id, project)
  Plan.new(@credits, units, id_after_insertion(id, @university))
}

pub fn Plan.without_project(self, id: Id) -> Plan {
  require id < @units.size, @units[id].role is :project(_)

  claim @has_one_more(result, id)

  var units = copy @units
  _ = units.remove(id)
  for edit unit in units {
    unit.parent = unit.parent.map(each => id_after_removal(id, each))
  }

  Plan { credits: @credits, units, university: id_after_removal(id, @university) }
}

// Whether it's the smaller plan with a project at `gap`. Every other unit is the same, in the same
// order and under the same parent.
pub spec fn Plan.has_one_more(self, smaller: Plan, gap: Int) -> Bool {
  @units.size == smaller.units.size + 1
    and 0 <= gap < @units.size
    and @units[gap].role is :project(_)
    and @credits == smaller.credits
    and @university == shifted(gap, smaller.university)
    and every id, unit in smaller.units { is_shifted(@units[shifted(gap, id)], unit, gap) }
}

spec fn shifted(gap: Int, id: Int) -> Int { id + Int(id >= gap) }

spec fn is_shifted(unit: Unit, original: Unit, gap: Int) -> Bool {
  Unit { ..unit, parent: original.parent } == original and match original.parent {
    some(was) => unit.parent is some(now) and now == shifted(gap, was)
    none => unit.parent is none
  }
}
