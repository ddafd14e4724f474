import ./growth { accounts_for }
import ./tree { Needs }

// The projects come before their lab, and the university comes last.
fn plan_with(credits: Credits, first: Needs, second: Needs) -> Plan {
  units: List<Unit> = [
    Unit { serial: 0, name: "Coral", role: :project(first), weight: 3, parent: 2 },
    Unit { serial: 1, name: "Kelp", role: :project(second), weight: 1, parent: 2 },
    Unit { serial: 2, name: "Marine", role: :branch(:lab), weight: 1, parent: 3 },
    Unit { serial: 3, name: "Science", role: :branch(:faculty), weight: 1, parent: 4 },
    Unit { serial: 4, name: "Northfield", role: :branch(:university), weight: 1, parent: none },
  ]

  Plan.new(credits, units, 4)
}

test "units can be listed in any order" {
  university = accounts_for(plan_with(100, Needs { request: 500 }, Needs { request: 500 }))
  expect university.children[0].children[0].children.map(each => (each.node.id, each.award))
    == [(0, 75), (1, 25)]
}

test "guarantees may use every credit, and no more" {
  (large, modest) = (Needs { request: 90, minimum: 70 }, Needs { request: 30, minimum: 50 })
  expect accounts_for(plan_with(100, large, modest)).award == 100
  expect plan_with(99, large, modest) fails Unaffordable.guarantees(100, 99)
}

test "requests may add up to the largest number, and no more" {
  (huge, one) = (Needs { request: Int.max_value() - 1 }, Needs { request: 1 })
  expect accounts_for(plan_with(Int.max_value(), huge, one)).award == Int.max_value()
  expect plan_with(100, huge, Needs { request: 2 }) fails Unaffordable.requests
}
