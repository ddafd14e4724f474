// Why the tree that grows from a plan has all of its units, and so the same totals.
part of growth

// The tree has every unit of the plan once, and nothing else.
pub proof fn has_each_unit_once(university: Node, plan: Plan) {
  require is_tree_of(university, plan.units) and university.id == plan.university

  claim is_permutation(university.ids(), range_list(0, plan.units.size))

  holds_all(university, plan.units)
}

// So a figure for each unit adds up to the same, whether by the tree or by the plan's order.
pub proof fn adds_up_by_tree(university: Node, plan: Plan, figures: [Int]) {
  require is_tree_of(university, plan.units) and university.id == plan.university
  require figures.size == plan.units.size

  claim university.total(figures) == figures.sum()

  has_each_unit_once(university, plan)
  total_is_a_sum(university, figures)
}

proof fn holds_all(university: Node, units: [Unit]) {
  require is_one_tree(units, university.id), is_tree_of(university, units)

  claim is_permutation(university.ids(), range_list(0, units.size))

  has_only_units(university, units)
  prove every id in 0..units.size { university.ids().count_of(id) == 1 } by {
    appears_once(university, units, id)
    times_in_is_a_count(university, id)
  }
}

proof fn has_only_units(node: Node, units: [Unit]) {
  require is_tree_of(node, units)

  claim every id in node.ids() { 0 <= id < units.size }

  prove every child in node.children {
    every id in child.ids() { 0 <= id < units.size }
  } by {
    has_only_units(child, units)
  }
}

// A unit appears as often as its parent does, and so as often as the university.
proof fn appears_once(university: Node, units: [Unit], id: Int) {
  require is_one_tree(units, university.id), is_tree_of(university, units), 0 <= id < units.size
  decreases depth(units[id].role)

  claim times_in(university, id) == 1

  appears_with_parent(university, units, id)
  if units[id].parent is some(parent) { appears_once(university, units, parent) }
}

proof fn appears_with_parent(node: Node, units: [Unit], id: Int) {
  require is_tree_of(node, units), 0 <= id < units.size, is_well_placed(units[id], units)

  spec parent = parent_or_nobody(units[id])
  claim times_in(node, id) == Int(node.id == id) + times_in(node, parent)

  prove every child in node.children {
    times_in(child, id) == Int(child.id == id) + times_in(child, parent)
  } by {
    appears_with_parent(child, units, id)
  }

  prove node.children.sum(child => times_in(child, id))
    == node.children.sum(child => Int(child.id == id))
      + node.children.sum(child => times_in(child, parent))

  is_one_child(node.id, units, id)
  prove node.children.sum(child => Int(child.id == id))
    == node.children.map(child => child.id).sum(each => Int(each == id))
  prove node.children.sum(child => Int(child.id == id)) == Int(node.id == parent)
}

spec fn parent_or_nobody(unit: Unit) -> Int {
  if unit.parent is some(parent) { parent } else { -1 }
}

spec fn times_in(node: Node, id: Int) -> Int {
  claim id >= 0 or result == 0

  Int(node.id == id) + node.children.sum(child => times_in(child, id))
}

proof fn times_in_is_a_count(node: Node, id: Int) {
  claim node.ids().count_of(id) == times_in(node, id)

  prove every child in node.children { child.ids().count_of(id) == times_in(child, id) } by {
    times_in_is_a_count(child, id)
  }

  counts_add_up(node.children, id)
}

proof fn counts_add_up(nodes: [Frozen<Node>], id: Int) {
  claim nodes.flat_map(node => node.ids()).count_of(id)
    == nodes.sum(node => node.ids().count_of(id))
}

proof fn is_one_child(parent: Int, units: [Unit], id: Int) {
  require 0 <= id < units.size

  claim children_of(parent, units).sum(each => Int(each == id))
    == Int(units[id].parent is some(found) and found == parent)

  is_once_in_range(id, units.size)
  prove children_of(parent, units).sum(each => Int(each == id))
    == children_of(parent, units).count_of(id)
}

proof fn has_the_same_totals(university: Node, plan: Plan) {
  require is_tree_of(university, plan.units) and university.id == plan.university

  claim university.guaranteed == plan.units.sum(unit => guaranteed_to(unit.role))
  claim university.capacity == plan.capacity()

  guarantees = plan.units.map(unit => guaranteed_to(unit.role))
  capacities = plan.units.map(unit => acceptable_to(unit.role))
  totals_are_those_inside(university, plan.units, guarantees, capacities)
  adds_up_by_tree(university, plan, guarantees)
  adds_up_by_tree(university, plan, capacities)
}

proof fn totals_are_those_inside(node: Node, units: [Unit], guarantees: [Int], capacities: [Int]) {
  require is_tree_of(node, units)
  require guarantees == units.map(unit => guaranteed_to(unit.role))
  require capacities == units.map(unit => acceptable_to(unit.role))

  claim node.guaranteed == node.total(guarantees) and node.capacity == node.total(capacities)

  prove every child in node.children {
    child.guaranteed == child.total(guarantees) and child.capacity == child.total(capacities)
  } by {
    totals_are_those_inside(child, units, guarantees, capacities)
  }
}

proof fn total_is_a_sum(node: Node, figures: [Int]) {
  claim node.total(figures) == node.ids().sum(id => figure_at(figures, id))

  prove every child in node.children {
    child.total(figures) == child.ids().sum(id => figure_at(figures, id))
  } by {
    total_is_a_sum(child, figures)
  }

  sums_add_up(node.children, figures)
}

proof fn sums_add_up(nodes: [Frozen<Node>], figures: [Int]) {
  claim nodes.flat_map(node => node.ids()).sum(id => figure_at(figures, id))
    == nodes.sum(node => node.ids().sum(id => figure_at(figures, id)))
}

// The tree has no names, so plans that differ only in those grow the same one.
pub proof fn is_the_same_tree(one: Node, other: Node, units: [Unit], others: [Unit]) {
  require is_tree_of(one, units), is_tree_of(other, others), one.id == other.id
  require differ_only_in_names(units, others)

  claim identical(one, other)

  prove children_of(one.id, units) == children_of(one.id, others)
  prove every i, child in one.children { identical(child, other.children[i]) } by {
    is_the_same_tree(child, other.children[i], units, others)
  }
}
