import ./samples { id_of, northfield }

test "every unit's account is found" {
  outcome = Outcome.new(northfield())
  for id in outcome.plan.ids() { expect outcome.account(id).node.id == id }
  expect outcome.award(id_of(outcome.plan, "Pulsar Timing")) == 11_000
}
