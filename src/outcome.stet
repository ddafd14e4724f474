// A plan together with the awards that it leads to.
part proofs/outcome

import ./allocation { Account }
import ./division { Credits }
import ./growth { accounts_for, adds_up_by_tree, children_of, is_the_same_tree, is_tree_of }
import ./plan { Plan }
import ./tree { Id, depth }
import ./unit { Unit }

pub type Outcome {
  pub readonly plan: Plan,
  pub readonly university: Account,
  pub readonly largest_weight: Size,
}
  // The awards are never left over from another plan.
  claim accounts_for(@plan) returns _
  claim identical(@university, accounts_for(@plan))
  claim @largest_weight == largest_weight_in(@plan)
  claim is_tree_of(@university.node, @plan.units) and @university.node.id == @plan.university
  claim @university.award == min(@plan.credits, @plan.capacity())

pub fn Outcome.new(take plan: Plan) -> Outcome {
  claim identical(result.plan, plan)

  Outcome { university: accounts_for(plan), largest_weight: largest_weight_in(plan), plan }
}

fn largest_weight_in(plan: Plan) -> Size {
  plan.units.map(unit => unit.weight).max() else panic("a plan has a university")
}

pub fn Outcome.account(self, id: Id) -> read Account {
  require id < @plan.units.size

  // It's always found, and it's the one that the tree holds for this unit, with the unit's figures.
  claim never panics except ["deep recursion"]
  claim result.node.id == id and is_tree_of(result.node, @plan.units)
  claim identical(result, @account_of(id))

  parent = @plan.units[id].parent else return @university

  // Siblings are in the plan's order.
  siblings = @account(parent).children
  proof is_among_siblings(@account_of(parent), @plan.units, id)
  siblings[siblings.partition_point(sibling => sibling.node.id < id)]
}

// The account that's reached by going down the tree through the unit's ancestors.
pub spec fn Outcome.account_of(self, id: Int) -> Account {
  require 0 <= id < @plan.units.size
  decreases depth(@plan.units[id].role)

  parent = @plan.units[id].parent else return @university
  @account_of(parent).children.first_where(child => child.node.id == id) else @university
}

pub spec fn Outcome.award_of(self, id: Int) -> Int {
  if 0 <= id < @plan.units.size { @account_of(id).award } else { 0 }
}

pub fn Outcome.award(self, id: Id) -> Credits {
  claim result == @award_of(id)

  @account(id).award
}

// The projects get all the credits between them, or all that they can accept, wherever they sit.
pub proof fn projects_get_everything(outcome: Outcome) {
  claim outcome.project_awards().sum() == min(outcome.plan.credits, outcome.plan.capacity())

  award_is_that_of_projects(outcome, outcome.university)
  adds_up_by_tree(outcome.university.node, outcome.plan, outcome.project_awards())
}

// What the units are called has no bearing on any account.
pub proof fn names_change_no_award(one: Outcome, other: Outcome) {
  require one.plan.has_figures_of(other.plan)

  claim identical(one.university, other.university)
  claim every id in 0..one.plan.units.size { one.award_of(id) == other.award_of(id) }

  is_the_same_tree(one.university.node, other.university.node, one.plan.units, other.plan.units)
  prove every id in 0..one.plan.units.size { one.award_of(id) == other.award_of(id) } by {
    is_found_alike(one, other, id)
  }
}

// Each project's award by its id, with 0 for the other units.
pub spec fn Outcome.project_awards(self) -> [Int] {
  range_list(0, @plan.units.size)
    .map(id => if @plan.units[id].role is :project(_) { @award_of(id) } else { 0 })
}

pub fn Outcome.name(self, id: Id) -> Str { @plan.units[id].name }
