// Grows the tree from a plan's rows, and divides the plan's credits over it.
part proofs/growth

import ./allocation { Account, allocate }
import ./plan { Plan, acceptable_to, differ_only_in_names, guaranteed_to, is_one_tree }
import ./proofs/counting { is_once_in_range }
import ./tree { Id, Node, can_hold, depth, figure_at }
import ./unit { Unit }

// Returns the university's account, which holds all the others.
pub fn accounts_for(plan: Plan) -> Account {
  claim is_tree_of(result.node, plan.units) and result.node.id == plan.university
  claim result.award == min(plan.credits, result.node.capacity)
  claim result.node.capacity == plan.capacity() and result.share == plan.credits
  claim identical(result, allocate(result.node, plan.credits))

  university = grow(plan.units, families(plan.units), plan.university)
  proof has_the_same_totals(university, plan)
  allocate(university, plan.credits)
}

spec fn is_well_placed(unit: Unit, units: [Unit]) -> Bool {
  if unit.parent is some(parent) {
    parent < units.size and can_hold(units[parent].role, unit.role)
  }
}

// Whether each node from here down has its unit's figures, and exactly its unit's children.
pub spec fn is_tree_of(node: Node, units: [Unit]) -> Bool {
  node.id < units.size
    and node.weight == units[node.id].weight
    and node.role == units[node.id].role
    and (node.role is :project(_)
      or node.children.map(child => child.id) == children_of(node.id, units))
    and every child in node.children { is_tree_of(child, units) }
}

pub spec fn children_of(parent: Int, units: [Unit]) -> [Int] {
  range_list(0, units.size).filter(id => units[id].parent is some(found) and found == parent)
}

// Returns the children of each unit, in the plan's order.
fn families(units: [Unit]) -> List<List<Id>> {
  claim result.size == units.size
  claim every parent, children in result { children == children_of(parent, units) }

  var lists = List.filled(units.size, List<Id>())
  for id, unit in units {
    invariant every parent, children in lists {
      children
        == range_list(0, id).filter(each => units[each].parent is some(found) and found == parent)
    }

    if unit.parent is some(parent) { lists[parent].push(id) }
  }

  lists
}

fn grow(units: [Unit], child_lists: [List<Id>], id: Id) -> Frozen<Node> {
  proved require every unit in units { is_well_placed(unit, units) }
  proved require child_lists.size == units.size
  proved require every parent, children in child_lists { children == children_of(parent, units) }

  claim is_tree_of(result, units) and result.id == id

  unit = units[id]
  Frozen.of(match unit.role {
    :project(needs) => Node.project(id, unit.weight, needs)
    :branch(level) => {
      var children = List<Frozen<Node>>()
      for done, child in child_lists[id] {
        invariant every each in children { can_hold(unit.role, each.role) }
        invariant children.map(each => each.id) == child_lists[id][..done]
        invariant every each in children { is_tree_of(each, units) }

        children.push(grow(units, child_lists, child))
      }

      Node.branch(id, unit.weight, level, children)
    }
  })
}
