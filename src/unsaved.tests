import ./plan { Unit }
import ./tree { Needs }
import ./testing/samples { Sketch, id_of, northfield }
import ./testing/sessions { pick_action, play }

test "each kind of difference is described, though a withdrawal has renumbered the rows" {
  saved = northfield()
  (whale, materials) = (id_of(saved, "Whale Song"), id_of(saved, "Materials"))
  newcomer = Unit {
    serial: 18,
    name: "Glass",
    role: :project(Needs { request: 50 }),
    weight: 3,
    parent: materials,
  }

  plan = saved.with_credits(90_000)
    .moved(whale, materials)
    .with_figures(whale, 2, :project(Needs { request: 13_000, minimum: 100 }))
    .with_project(18, newcomer)
    .without_project(id_of(saved, "Coral Genomes"))
  expect describe(saved, plan) == [
    "the withdrawal of Coral Genomes from Marine Biology (weight 1, request 4,000)",
    "the edit of Northfield University (university) (credits 120,000 → 90,000)",
    "the move of Whale Song (project) to Materials",
    "the edit of Whale Song (project) (weight 1 → 2, minimum none → 100)",
    "the addition of Glass to Materials (weight 3, request 50)",
  ]
}

test "renames come to one line for each unit, and those below a renamed one haven't moved" {
  saved = northfield()
  (whale, robotics) = (id_of(saved, "Whale Song"), id_of(saved, "Robotics"))
  plan = saved.renamed(whale, "Whales").renamed(whale, "WHALE SONG").renamed(robotics, "Robots")
  expect describe(saved, plan) == [
    "the rename of Robotics to Robots (lab)",
    "the rename of Whale Song to WHALE SONG (project)",
  ]
}

test "in any plan, one step makes one difference, unless it changes nothing" (sketch: Sketch) {
  play(sketch.plan(), sketch.seed, 8, pick_action, (edit session) => {
    (before, step, after) = session.last()
    lines = describe(before.plan, after.plan)
    expect lines.size == Int(before.plan != after.plan)
    expect lines.all(line => line.starts_with("the {step.action.kind().noun} of "))
  })
}
