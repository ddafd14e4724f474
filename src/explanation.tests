import ./plan { Plan }
import ./testing/samples { Sketch, id_of, northfield, one_lab }

fn working_for(outcome: Outcome, name: Str) -> Text {
  working(outcome, id_of(outcome.plan, name)).join("\n")
}

test "a project that pays for a guarantee and gains from distant relatives" {
  expect working_for(Outcome.new(northfield()), "Drone Swarms") == """
        15,000  by weight, 3 of 4 parts of the 20,000 for Robotics
        -4,000  paid toward relatives' guarantees
        +4,000  unused by other labs in its faculty
        +3,200  unused by other faculties
    =   18,200  awarded, 11,800 short: no more credit reaches it
    """
}

test "each reason has its own words" {
  outcome = Outcome.new(northfield())
  expect working_for(outcome, "Surgical Arm").contains("+4,000  added to meet its guarantee")
  expect working_for(outcome, "Whale Song").contains("+3,000  unused by other projects in its lab")
  expect working_for(outcome, "Whale Song").ends_with("13,000  awarded, all that was asked for")
  expect working_for(outcome, "Coral Genomes").contains("-6,000  passed on, as it wasn't asked for")
  expect working_for(outcome, "Pulsar Timing").ends_with("14,000 short: it's at its ceiling")
  expect working_for(outcome, "Humanities")
    .contains("-8,000  passed on, as nothing inside can accept more")
}

test "credit that a ceiling turns away is kept back if nobody else wants it" {
  outcome = Outcome.new(one_lab(100, "project,P,L,1,90,5,30,\n"))
  expect heading(outcome, 3) == "P (project, asks for 90, minimum 5, ceiling 30)"
  expect working_for(outcome, "P").contains("-70  passed on, as it's above the ceiling")
  expect working_for(outcome, "U") == """
       100  to divide
       -70  kept back, as no project can accept more
    =   30  awarded, 60 short: the rest is above ceilings
    """
}

test "in any plan, the first amount is the fraction that its words give, rounded" (sketch: Sketch) {
  outcome = Outcome.new(sketch.plan())
  for id, unit in outcome.plan.units {
    parent = unit.parent else continue
    line = working(outcome, id)[0].replace(",", "")
    [credits, weight, parts, whole] =
      line.words().filter_map(word => word.to_int()) else panic("it has four figures")
    expect weight == unit.weight and line.ends_with(" for {outcome.name(parent)}")
    expect parts
      == outcome.plan.units.filter(other => other.parent == parent).sum(other => other.weight)
    expect (i128(credits) - 1) * parts < i128(whole) * weight < (i128(credits) + 1) * parts
  }
}

test "what a ceiling rules out isn't blamed on a lack of credit" {
  outcome = Outcome.new(one_lab(29, "project,P,L,1,90,,30,\n"))
  expect working_for(outcome, "P")
    .ends_with("61 short: 60 above its ceiling, 1 as no more credit reaches it")
  expect working_for(outcome, "L")
    .ends_with("61 short: 60 above ceilings, 1 as no more credit reaches it")
}

test "in any plan, what's blamed on a lack of credit is what ample credit would add" (
  sketch: Sketch,
) {
  plan = sketch.plan()
  outcome = Outcome.new(plan)
  ample = Outcome.new(Plan.new(Int.max_value(), plan.units, plan.university))
  for id in plan.ids() {
    line = working(outcome, id).last() else panic("the working ends with its total")
    figures = line.replace(",", "").words().filter_map(word => word.to_int())
    blamed = if line.ends_with("no more credit reaches it") { figures.last() } else { 0 }
    expect blamed == ample.award(id) - outcome.award(id)

    // The award and the shortfall come first, and then the shortfall's parts if it has two.
    expect figures.first_items(2).sum() == outcome.account(id).node.requested
    if figures.size > 2 { expect figures[2..].sum() == figures[1] }
  }
}
