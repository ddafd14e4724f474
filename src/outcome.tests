import ./testing/samples { Sketch, accounts_in, id_of, northfield }

test "every unit's account is found" {
  outcome = Outcome.new(northfield())
  for id in outcome.plan.ids() { expect outcome.account(id).node.id == id }
  expect outcome.award(id_of(outcome.plan, "Pulsar Timing")) == 11_000
}

test "in any plan, looking a unit up finds the account that's in the tree" (sketch: Sketch) {
  outcome = Outcome.new(sketch.plan())
  accounts = accounts_in(outcome.university).sorted_by(account => account.node.id)
  expect accounts.size == outcome.plan.units.size
  for id, account in accounts { expect outcome.account(id) == account }
}
