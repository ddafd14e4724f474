import ./testing/samples { one_lab }

test "a new project counts from 0, and a withdrawn one goes to 0" {
  before = Outcome.new(one_lab(10, "project,A,L,1,4,,,\nproject,B,L,1,3,,,\n"))
  after = Outcome.new(one_lab(10, "project,B,L,1,2,,,\nproject,C,L,1,9,,,\n"))
  expect between(before, after, [0, 1, 2, 4, none]) == Effect {
    gains: [3, 3, 3, -1, 8],
    winners: [Change { name: "C", was: none, now: 4, before: 0, after: 8 }],
    losers: [
      Change { name: "A", was: 3, now: none, before: 4, after: 0 },
      Change { name: "B", was: 4, now: 3, before: 3, after: 2 },
    ],
    total_before: 7,
    total_after: 10,
  }
}

test "a project that comes or goes with no award neither wins nor loses" {
  before = Outcome.new(one_lab(0, "project,A,L,1,4,,,\n"))
  after = Outcome.new(one_lab(0, "project,B,L,1,4,,,\n"))
  expect between(before, after, [0, 1, 2, none]).is_empty()
}
