// What the university has agreed: its credits, and who sits under whom with what weight and needs.
part revisions, proofs/revisions

import ./division { Credits, Weight }
import ./renumbering { id_after_insertion, id_after_removal }
import ./tree { Id, Kind, Role, can_hold, depth }
import ./unit { Key, Unit, are_distinct, has_distinct_names, key_of }

// Whether there's one unit with no parent, and every other is one level below its parent. That
// leaves no room for a cycle or an orphan.
pub fn is_one_tree(units: [Unit], university: Id) -> Bool {
  university < units.size
    and units[university].role is :branch(:university)
    and every id, unit in units {
      match unit.parent {
        some(parent) => parent < units.size and can_hold(units[parent].role, unit.role)
        none => id == university
      }
    }
}

pub type Plan {
  pub readonly credits: Credits,
  pub readonly units: List<Unit>,
  pub readonly university: Id,
}
  claim is_one_tree(@units, @university)
  claim has_distinct_names(@units)

  // Every guarantee can be met at once, and the total of the requests fits in an Int.
  claim @units.sum(unit => guaranteed_to(unit.role)) <= @credits
  claim @units.sum(unit => requested_by(unit.role)) <= Int.max_value()

// A project's minimum, or its whole request if that's less.
pub spec fn guaranteed_to(role: Role) -> Int {
  if role is :project(needs) { min(needs.minimum, needs.request) } else { 0 }
}

spec fn requested_by(role: Role) -> Int {
  if role is :project(needs) { needs.request } else { 0 }
}

pub spec fn acceptable_to(role: Role) -> Int {
  if role is :project(needs) { min(needs.request, needs.ceiling else needs.request) } else { 0 }
}

// The most that all the projects can accept, wherever they sit.
pub spec fn Plan.capacity(self) -> Int { @units.sum(unit => acceptable_to(unit.role)) }

pub type Unaffordable = guarantees(total: Credits, credits: Credits) | requests

pub fn Plan.new(credits: Credits, take units: List<Unit>, university: Id) -> Plan {
  require is_one_tree(units, university)
  proved require has_distinct_names(units)

  // Nothing else is refused.
  claim fails
    == (units.sum(unit => guaranteed_to(unit.role)) > credits
      or units.sum(unit => requested_by(unit.role)) > Int.max_value())
  claim if succeeds {
    result.credits == credits and result.units == units and result.university == university
  }

  var requested = 0, guaranteed = 0
  for unit in units {
    :project(needs) = unit.role else continue
    requested = requested.checked_add(needs.request) else fail Unaffordable.requests
    guaranteed += needs.guaranteed()
  }

  if guaranteed > credits { fail Unaffordable.guarantees(guaranteed, credits) }

  Plan { credits, units, university }
}

pub fn Plan.ids(self) -> List<Id> { List.filled_by(@units.size, id => id) }

pub fn Plan.keys(self) -> List<Key> {
  claim result.size == @units.size and are_distinct(result)
  claim every id, unit in @units { unit.has_key(result[id]) }

  @units.map(unit => unit.key())
}

pub fn Plan.parent_of(self, id: Id) -> Id {
  @units[id].parent else panic("only the university has no parent")
}

pub fn Plan.parent_name(self, id: Id) -> Str { @units[@parent_of(id)].name }

// Whether a unit of another kind has this one's name, ignoring case.
pub fn Plan.has_another_kind_named_like(self, unit: Unit) -> Bool {
  key = unit.key()
  @units.any(other => other.role.kind() != key.kind and other.key().folded == key.folded)
}

// Whether a unit has the same name, parent and figures as it has, under the id `was`, in another
// plan.
pub fn Plan.says_the_same(self, id: Id, other: Plan, was: Id) -> Bool {
  (unit, earlier) = (@units[id], other.units[was])
  unit.name == earlier.name
    and unit.weight == earlier.weight
    and unit.role == earlier.role
    and if unit.parent is none {
      @credits == other.credits
    } else {
      @parent_name(id) == other.parent_name(was)
    }
}

// Whether each unit has the same row, figures and parent in both, whatever it's called.
pub spec fn Plan.has_figures_of(self, other: Plan) -> Bool {
  @credits == other.credits
    and @university == other.university
    and differ_only_in_names(@units, other.units)
}

pub spec fn differ_only_in_names(units: [Unit], others: [Unit]) -> Bool {
  units.size == others.size
    and every id, unit in units { Unit { ..others[id], name: unit.name } == unit }
}
