// Why a unit's account is where outcome.stet looks for it.
part of outcome

proof fn is_among_siblings(parent: Account, units: [Unit], id: Int) {
  require 0 <= id < units.size, is_tree_of(parent.node, units), parent.node.role is :branch(_)
  require units[id].parent == parent.node.id

  claim any child in parent.children { child.node.id == id }
  claim every i, child in parent.children {
    every j in 0..i { parent.children[j].node.id < child.node.id }
  }

  claim every child in parent.children { is_tree_of(child.node, units) }

  prove parent.children.map(child => child.node.id) == children_of(parent.node.id, units)
  prove children_of(parent.node.id, units).has(id)
}

proof fn award_is_that_of_projects(outcome: Outcome, account: Account) {
  require is_tree_of(account.node, outcome.plan.units)
  require identical(account, outcome.account_of(account.node.id))

  claim account.award == account.node.total(outcome.project_awards())

  prove every child in account.children {
    child.award == child.node.total(outcome.project_awards())
  } by {
    is_found(outcome, account, child)
    award_is_that_of_projects(outcome, child)
  }

  prove account.children.map(child => child.award)
    == account.node.children.map(child => child.total(outcome.project_awards()))
}

proof fn is_found(outcome: Outcome, parent: Account, child: Account) {
  require is_tree_of(parent.node, outcome.plan.units)
  require identical(parent, outcome.account_of(parent.node.id))
  require any each in parent.children { identical(each, child) }

  claim is_tree_of(child.node, outcome.plan.units)
  claim identical(child, outcome.account_of(child.node.id))

  prove children_of(parent.node.id, outcome.plan.units).has(child.node.id)

  is_among_siblings(parent, outcome.plan.units, child.node.id)
}

proof fn is_found_alike(one: Outcome, other: Outcome, id: Int) {
  require one.plan.has_figures_of(other.plan), identical(one.university, other.university)
  require 0 <= id < one.plan.units.size
  decreases depth(one.plan.units[id].role)

  claim identical(one.account_of(id), other.account_of(id))

  if one.plan.units[id].parent is some(parent) { is_found_alike(one, other, parent) }
}
