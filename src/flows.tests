import ./testing/samples { Sketch, id_of, northfield, one_lab }

fn around_in_northfield(name: Str) -> List<Text> {
  outcome = Outcome.new(northfield())
  around(outcome, id_of(outcome.plan, name))
}

test "unused credit is followed up the tree until it's all taken" {
  expect around_in_northfield("Coral Genomes") == [
    "Unused in Marine Biology: 6,000 from Coral Genomes → 3,000 to Whale Song, 3,000 up to Science",
    "Unused in Science: 3,000 from Marine Biology → 3,000 to Astrophysics",
  ]
}

test "a project that gains is shown each source, and only those" {
  expect around_in_northfield("Drone Swarms") == [
    "Guarantees in Robotics: 4,000 from Drone Swarms → 4,000 to Surgical Arm",
    "Unused in Engineering: 4,000 from Materials → 4,000 to Robotics",
    "Unused in Northfield University: 8,000 from Humanities → 4,800 to Science, 3,200 to Engineering",
  ]
  expect around_in_northfield("Surgical Arm").size == 1
}

test "a guarantee that a lab can't cover is followed outside it" {
  outcome = Outcome.new(one_lab(100, "lab,M,F,1,,,,\nproject,P,L,1,70,70,,\nproject,Q,M,1,70,,,\n"))
  expect around(outcome, id_of(outcome.plan, "P"))
    == ["Guarantees in L: 20 from outside → 20 to P", "Guarantees in F: 20 from M → 20 to L"]
  expect inside(outcome, id_of(outcome.plan, "M"))
    == ["Guarantees in M: 20 from Q → 20 to guarantees outside"]
  expect around(outcome, id_of(outcome.plan, "Q")) == [
    "Guarantees in M: 20 from Q → 20 to guarantees outside",
    "Guarantees in F: 20 from M → 20 to L",
  ]
}

test "a long list is summed up, and what nobody takes is kept back" {
  var rows = ""
  for weight in 1..=5 { rows.add("project,P{weight},L,{weight},0,,,\n") }

  outcome = Outcome.new(one_lab(150, rows))
  expect inside(outcome, 2)
    == ["Unused in L: 50 from P5, 40 from P4, 30 from P3, 30 from 2 others → 150 up to F"]
  expect inside(outcome, 0) == ["Unused in U: 150 from F → 150 kept back"]
}

// The total of a list such as "1,200 from Kelp, 30 from 2 others".
fn total_of(side: Str) -> Int {
  side.split_text(", ")
    .map(
      phrase => phrase.cut(' ').0.replace(",", "").to_int()
        else panic("a phrase begins with a figure")
    )
    .sum()
}

test "in any plan, each pool gives out what went into it" (sketch: Sketch) {
  outcome = Outcome.new(sketch.plan())
  for id in outcome.plan.ids() {
    for line in inside(outcome, id) {
      (subject, some(pool)) = line.cut_text(": ") else panic("a sentence has a subject")
      (givers, some(takers)) = pool.cut_text(" → ") else panic("a pool has two sides")
      expect subject.ends_with(" in {outcome.name(id)}")
      expect total_of(givers) == total_of(takers) and total_of(givers) > 0
    }
  }
}

test "in any plan, a unit is shown the pool of each relative that it received from" (
  sketch: Sketch,
) {
  outcome = Outcome.new(sketch.plan())
  for id in outcome.plan.ids() {
    received = outcome.account(id).received
    var current = id
    while outcome.plan.units[current].parent is some(parent) {
      amount = match outcome.plan.units[parent].role {
        :branch(:lab) => received.lab
        :branch(:faculty) => received.faculty
        else => received.university
      }

      is_shown =
        around(outcome, id).any(line => line.starts_with("Unused in {outcome.name(parent)}: "))
      if outcome.account(id).unused() == 0 { expect is_shown == (amount > 0) }
      current = parent
    }
  }
}
