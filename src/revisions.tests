import ./tree { Needs }
import ./testing/samples { Sketch, id_of, northfield }

test "a project can go to any other lab, and a lab to any other faculty" {
  plan = northfield()
  expect destination_names(plan, "Whale Song")
    == ["Astrophysics", "Robotics", "Materials", "Digital Archives"]
  expect destination_names(plan, "Robotics") == ["Science", "Humanities"]
  expect destination_names(plan, each("Science", "Northfield University")).is_empty()
}

fn destination_names(plan: Plan, name: Str) -> List<Text> {
  plan.destinations(id_of(plan, name)).map(id => plan.units[id].name)
}

test "new credits or figures have to leave the guarantees affordable" {
  plan = plan_with(100, Needs { request: 90, minimum: 70 }, Needs { request: 50 })
  expect plan.with_credits(70).credits == 70
  expect plan.with_credits(69) fails Unaffordable.guarantees(70, 69)
  expect plan.with_figures(1, 2, :project(Needs { request: 50, minimum: 30 })).units[1].weight == 2
  expect plan.with_figures(1, 2, :project(Needs {
    request: 50,
    minimum: 31,
  })) fails Unaffordable.guarantees(101, 100)
}

fn newcomer(name: Str, needs: Needs) -> Unit {
  Unit { serial: 5, name, role: :project(needs), weight: 1, parent: 2 }
}

test "a new project needs a name of its own among projects, and room in the totals" {
  plan = plan_with(100, Needs { request: 90, minimum: 70 }, Needs { request: 50 })
  expect plan.with_project(5, newcomer("Marine", Needs { request: 1 })).units.size == 6
  expect plan.with_project(5, newcomer("KELP", Needs { request: 1 })) fails NameTaken {
    kind: :project,
    name: "Kelp",
  }

  expect plan.with_project(5, newcomer("Eels", Needs {
    request: 31,
    minimum: 31,
  })) fails Unaffordable.guarantees(101, 100)

  expect plan.with_project(5, newcomer("Eels", Needs {
    request: Int.max_value(),
  })) fails Unaffordable.requests
}

test "a unit can take any name but that of another of its kind" {
  plan = northfield()
  (whale, robotics) = (id_of(plan, "Whale Song"), id_of(plan, "Robotics"))
  name = each("Whale Acoustics", "WHALE SONG", "Robotics")
  expect plan.renamed(whale, name).units[whale] == Unit { ..plan.units[whale], name }
  expect plan.renamed(whale, "coral genomes") fails NameTaken {
    kind: :project,
    name: "Coral Genomes",
  }

  expect plan.renamed(robotics, "materials") fails NameTaken { kind: :lab, name: "Materials" }
}

test "a name is taken however its accents are typed" {
  plan = plan_with(100, Needs { request: 5 }, Needs { request: 5 }).renamed(0, "École")
  expect plan.renamed(1, "e\u{301}cole") fails NameTaken { kind: :project, name: "École" }
}

fn parents_by_name(plan: Plan) -> List<(Text, Text?)> {
  plan.units.map(unit => (unit.name, unit.parent.map(id => plan.units[id].name)))
}

test "in any plan, a project can be taken out and put back, and the others keep their parents" (
  sketch: Sketch,
) {
  plan = sketch.plan()
  for id, unit in plan.units {
    if unit.role is not :project(_) { continue }

    smaller = plan.without_project(id)
    expect parents_by_name(smaller)
      == parents_by_name(plan).filter(((name, _)) => name != unit.name)
    expect smaller.units[smaller.university].name == "U"
    expect smaller.with_project(id, unit) == plan
  }
}
