import random
import ./plan_file
import ./samples { Sketch, changes_by_name, header, pick_action }
import ./steps

fn outcome_with(credits: Credits, projects: Str) -> Outcome {
  top = "university,U,,,,,,{credits}\nfaculty,F,U,1,,,,\nlab,L,F,1,,,,\n"
  Outcome.new(plan_file.parse(header + top + projects))
}

test "a new project counts from 0, and a withdrawn one goes to 0" {
  before = outcome_with(10, "project,A,L,1,4,,,\nproject,B,L,1,3,,,\n")
  after = outcome_with(10, "project,B,L,1,2,,,\nproject,C,L,1,9,,,\n")
  expect between(before, after, [0, 1, 2, 4, none]) == Effect {
    gains: [3, 3, 3, -1, 8],
    winners: [Change { name: "C", was: none, now: 4, before: 0, after: 8 }],
    losers: [
      Change { name: "A", was: 3, now: none, before: 4, after: 0 },
      Change { name: "B", was: 4, now: 3, before: 3, after: 2 },
    ],
    total_before: 7,
    total_after: 10,
  }
}

test "a project that comes or goes with no award neither wins nor loses" {
  before = outcome_with(0, "project,A,L,1,4,,,\n")
  after = outcome_with(0, "project,B,L,1,4,,,\n")
  expect between(before, after, [0, 1, 2, none]).is_empty()
}

test "the net effect matches projects by name, ignoring case, and never with a lab" {
  opened = outcome_with(9, "project,École,L,1,9,,,\n")
  now = outcome_with(9, "project,L,L,2,9,,,\nproject,éCOLE,L,1,9,,,\n")
  effect = net(opened, now)
  expect (effect.winners + effect.losers).map(change => (change.label(), change.gain()))
    == [("L (new)", 6), ("éCOLE", -6)]
}

test "after any steps, the net effect is the difference between two fresh allocations" (
  sketch: Sketch,
) {
  opened = Outcome.new(sketch.plan())
  var outcome = opened, rng = random.new(sketch.seed)
  for number in 0..16 {
    (after, _) = steps.make(outcome, pick_action(outcome.plan, 100 + number, edit rng)) catch _ {
      continue
    }

    outcome = after
    effect = net(opened, outcome)
    listed = effect.winners + effect.losers
    expect listed.map(change => (change.label(), change.gain())).sorted()
      == changes_by_name(opened.plan, outcome.plan)
    expect listed.sum(change => change.gain()) == outcome.university.award - opened.university.award
  }
}
