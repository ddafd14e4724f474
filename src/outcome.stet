// A plan together with the awards that it leads to.
import ./allocation { Account }
import ./division { Credits }
import ./plan { Plan }
import ./tree { Id }

pub type Outcome { pub readonly plan: Plan, pub readonly university: Account }
  // The awards are never left over from another plan.
  claim identical(@university, @plan.accounts())

pub fn Outcome.new(take plan: Plan) -> Outcome { Outcome { university: plan.accounts(), plan } }

pub fn Outcome.account(self, id: Id) -> read Account {
  parent = @plan.units[id].parent else return @university

  // Siblings are in the plan's order.
  siblings = @account(parent).children
  siblings[siblings.partition_point(sibling => sibling.node.id < id)]
}

pub fn Outcome.award(self, id: Id) -> Credits { @account(id).award }

pub fn Outcome.name(self, id: Id) -> Str { @plan.units[id].name }
