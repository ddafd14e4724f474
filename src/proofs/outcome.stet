// Why a unit's account is where outcome.stet looks for it.
part of outcome

proof fn is_among_siblings(parent: Account, units: [Unit], id: Int) {
  require 0 <= id < units.size, is_tree_of(parent.node, units), parent.node.role is :branch(_)
  require units[id].parent == parent.node.id

  claim any child in parent.children { child.node.id == id }
  claim every i, child in parent.children {
    every j in 0..i { parent.children[j].node.id < child.node.id }
  }

  claim every child in parent.children { is_tree_of(child.node, units) }

  prove parent.children.map(child => child.node.id) == children_of(parent.node.id, units)
  prove children_of(parent.node.id, units).has(id)
}
