// What the university has agreed: its credits, and who sits under whom with what weight and needs.
part proofs/plan

import ./allocation { Account, allocate }
import ./division { Credits, Weight }
import ./tree { Id, Node, Role, can_hold, depth, figure_at }

// The university, a faculty, a lab or a project.
pub data Unit { name: Text, role: Role, weight: Weight, parent: Id? }

// Whether there's one unit with no parent, and every other is one level below its parent. That
// leaves no room for a cycle or an orphan.
fn is_one_tree(units: [Unit], university: Id) -> Bool {
  university < units.size
    and units[university].role is :branch(:university)
    and every id, unit in units {
      match unit.parent {
        some(parent) => parent < units.size and can_hold(units[parent].role, unit.role)
        none => id == university
      }
    }
}

pub type Plan {
  pub readonly credits: Credits,
  pub readonly units: List<Unit>,
  pub readonly university: Id,
}
  claim is_one_tree(@units, @university)

  // Every guarantee can be met at once, and the total of the requests fits in an Int.
  claim @units.sum(unit => guaranteed_to(unit.role)) <= @credits
  claim @units.sum(unit => requested_by(unit.role)) <= Int.max_value()

// A project's minimum, or its whole request if that's less.
spec fn guaranteed_to(role: Role) -> Int {
  if role is :project(needs) { min(needs.minimum, needs.request) } else { 0 }
}

spec fn requested_by(role: Role) -> Int {
  if role is :project(needs) { needs.request } else { 0 }
}

spec fn acceptable_to(role: Role) -> Int {
  if role is :project(needs) { min(needs.request, needs.ceiling else needs.request) } else { 0 }
}

// The most that all the projects can accept, wherever they sit.
pub spec fn Plan.capacity(self) -> Int { @units.sum(unit => acceptable_to(unit.role)) }

pub type Unaffordable = guarantees(total: Credits, credits: Credits) | requests

pub fn Plan.new(credits: Credits, take units: List<Unit>, university: Id) -> Plan {
  require is_one_tree(units, university)

  // Nothing else is refused.
  claim fails
    == (units.sum(unit => guaranteed_to(unit.role)) > credits
      or units.sum(unit => requested_by(unit.role)) > Int.max_value())
  claim if succeeds {
    result.credits == credits and result.units == units and result.university == university
  }

  var requested = 0, guaranteed = 0
  for unit in units {
    :project(needs) = unit.role else continue
    requested = requested.checked_add(needs.request) else fail Unaffordable.requests
    guaranteed += needs.guaranteed()
  }

  if guaranteed > credits { fail Unaffordable.guarantees(guaranteed, credits) }

  Plan { credits, units, university }
}

pub fn Plan.ids(self) -> List<Id> { List.filled_by(@units.size, id => id) }

// The units that this one could move to, in the plan's order.
pub fn Plan.destinations(self, id: Id) -> List<Id> {
  // They're all the units one level up, apart from its parent.
  claim every other in 0..@units.size {
    result.has(other)
      == (depth(@units[other].role) == depth(@units[id].role) - 1 and @units[id].parent != other)
  }

  claim every other in result { other < @units.size }

  unit = @units[id]
  @ids().filter(other => can_hold(@units[other].role, unit.role) and unit.parent != other)
}

pub fn Plan.moved(self, id: Id, parent: Id) -> Plan {
  require id < @units.size, parent < @units.size, can_hold(@units[parent].role, @units[id].role)

  // One parent changes, and nothing else.
  claim result.units == @units.with_item_at(id, Unit { ..@units[id], parent })
  claim result.credits == @credits and result.university == @university

  var units = copy @units
  units[id].parent = parent
  Plan { credits: @credits, units, university: @university }
}

// Returns the university's account, which holds all the others.
pub fn Plan.accounts(self) -> Account {
  claim is_tree_of(result.node, @units) and result.node.id == @university
  claim result.award == min(@credits, result.node.capacity)
  claim result.node.capacity == @capacity() and result.share == @credits

  university = grow(@units, families(@units), @university)
  proof has_the_same_totals(university, self)
  allocate(university, @credits)
}

// The tree has every unit of the plan once, and nothing else.
pub proof fn has_each_unit_once(university: Node, plan: Plan) {
  require is_tree_of(university, plan.units) and university.id == plan.university

  claim is_permutation(university.ids(), range_list(0, plan.units.size))

  holds_all(university, plan.units)
}

// So a figure for each unit adds up to the same, whether by the tree or by the plan's order.
pub proof fn adds_up_by_tree(university: Node, plan: Plan, figures: [Int]) {
  require is_tree_of(university, plan.units) and university.id == plan.university
  require figures.size == plan.units.size

  claim university.total(figures) == figures.sum()

  has_each_unit_once(university, plan)
  total_is_a_sum(university, figures)
}

spec fn is_well_placed(unit: Unit, units: [Unit]) -> Bool {
  if unit.parent is some(parent) {
    parent < units.size and can_hold(units[parent].role, unit.role)
  }
}

// Whether each node from here down has its unit's figures, and exactly its unit's children.
pub spec fn is_tree_of(node: Node, units: [Unit]) -> Bool {
  node.id < units.size
    and node.weight == units[node.id].weight
    and node.role == units[node.id].role
    and (node.role is :project(_)
      or node.children.map(child => child.id) == children_of(node.id, units))
    and every child in node.children { is_tree_of(child, units) }
}

pub spec fn children_of(parent: Int, units: [Unit]) -> [Int] {
  range_list(0, units.size).filter(id => units[id].parent is some(found) and found == parent)
}

// Returns the children of each unit, in the plan's order.
fn families(units: [Unit]) -> List<List<Id>> {
  claim result.size == units.size
  claim every parent, children in result { children == children_of(parent, units) }

  var lists = List.filled(units.size, List<Id>())
  for id, unit in units {
    invariant every parent, children in lists {
      children
        == range_list(0, id).filter(each => units[each].parent is some(found) and found == parent)
    }

    if unit.parent is some(parent) { lists[parent].push(id) }
  }

  lists
}

fn grow(units: [Unit], child_lists: [List<Id>], id: Id) -> Frozen<Node> {
  proved require every unit in units { is_well_placed(unit, units) }
  proved require child_lists.size == units.size
  proved require every parent, children in child_lists { children == children_of(parent, units) }

  claim is_tree_of(result, units) and result.id == id

  unit = units[id]
  Frozen.of(match unit.role {
    :project(needs) => Node.project(id, unit.weight, needs)
    :branch(level) => {
      var children = List<Frozen<Node>>()
      for done, child in child_lists[id] {
        invariant every each in children { can_hold(unit.role, each.role) }
        invariant children.map(each => each.id) == child_lists[id][..done]
        invariant every each in children { is_tree_of(each, units) }

        children.push(grow(units, child_lists, child))
      }

      Node.branch(id, unit.weight, level, children)
    }
  })
}
