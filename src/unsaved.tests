import random
import ./app { App }
import ./main { file, put_plan, run_typing }
import ./tree { Needs }
import ./unit { Unit }
import ./testing/app_steps { submit }
import ./testing/keys { clear, ctrl_c, down, end, move_arm }
import ./testing/plan_texts { header, northfield_csv, three_with_notes }
import ./testing/samples { Sketch, id_of, northfield }
import ./testing/sessions { pick_action, play }

with main

test "each kind of difference is described, though a withdrawal has renumbered the rows" {
  saved = northfield()
  (whale, materials) = (id_of(saved, "Whale Song"), id_of(saved, "Materials"))
  newcomer = Unit {
    serial: 18,
    name: "Glass",
    role: :project(Needs { request: 50 }),
    weight: 3,
    parent: materials,
  }

  plan = saved.with_credits(90_000)
    .moved(whale, materials)
    .with_figures(whale, 2, :project(Needs { request: 13_000, minimum: 100 }))
    .with_project(18, newcomer)
    .without_project(id_of(saved, "Coral Genomes"))
  expect describe(saved, plan) == [
    "the withdrawal of Coral Genomes from Marine Biology (weight 1, request 4,000)",
    "the edit of Northfield University (university) (credits 120,000 → 90,000)",
    "the move of Whale Song (project) to Materials",
    "the edit of Whale Song (project) (weight 1 → 2, minimum none → 100)",
    "the addition of Glass to Materials (weight 3, request 50)",
  ]
}

test "renames come to one line for each unit, and those below a renamed one haven't moved" {
  saved = northfield()
  (whale, robotics) = (id_of(saved, "Whale Song"), id_of(saved, "Robotics"))
  plan = saved.renamed(whale, "Whales").renamed(whale, "WHALE SONG").renamed(robotics, "Robots")
  expect describe(saved, plan) == [
    "the rename of Robotics to Robots (lab)",
    "the rename of Whale Song to WHALE SONG (project)",
  ]
}

test "in any plan, one step makes one difference, unless it changes nothing" (sketch: Sketch) {
  play(sketch.plan(), sketch.seed, 8, pick_action, (edit session) => {
    (before, step, after) = session.last()
    listed = describe(before.plan, after.plan)
    expect listed.size == Int(before.plan != after.plan)
    noun = match step.action {
      :move(_, _) => "move"
      :set_credits(_) | :set_figures(_, _, _) => "edit"
      :rename(_, _) => "rename"
      :add(_, _) => "addition"
      :withdraw(_) => "withdrawal"
    }

    expect listed.all(line => line.starts_with("the {noun} of "))
  })
}

// Moves the selected unit somewhere, or types a 2 after its name or its first figure.
fn make_any_step(edit app: App, edit rng: random.Rng) {
  match rng.below(6) {
    0 => app.start_edit()
    1 => app.start_rename()
    else => app.start_move()
  }

  if app.panel.form() is some(form) {
    var fields = copy form.fields
    fields[0].text.add("2")
    app.retype(fields)
  } else {
    app.try_destination(rng.below(4))
  }

  app.confirm()
}

test "whatever the units are called, each unsaved change has its own line, which says whose it is" (
  sketch: Sketch,
) {
  saved = sketch.plan_with_namesakes()
  var app = App.new(saved), rng = random.new(sketch.seed)
  for _ in 0..20 {
    app.select_row(rng.below(app.rows.size))
    make_any_step(edit app, edit rng)
  }

  var wanted = List<(Text, Text)>()
  for id, unit in app.outcome.plan.units {
    whose = "{unit.name} ({unit.role.kind().name})"
    has_new_credits = id == saved.university and app.outcome.plan.credits != saved.credits
    if unit.name != saved.units[id].name { wanted.push(("rename", whose)) }
    if unit.parent != saved.units[id].parent { wanted.push(("move", whose)) }
    if unit.weight != saved.units[id].weight or has_new_credits { wanted.push(("edit", whose)) }
  }

  listed = lines(app.plans_on_disk(), app.outcome.plan)
  expect listed.size == wanted.size
  for at, (noun, whose) in wanted {
    expect listed[at].starts_with("the {noun} of ") and listed[at].contains(whose)
  }
}

test "a change is listed once, however many failed writes may also lack it" {
  var app = App.new(northfield())
  for row in [1, 2, 3] {
    if row > 1 { app.mark_in_doubt(none, app.memory) }
    app.select_row(row)
    app.start_rename()
    submit(edit app, ["N{row}"])
  }

  expect lines(app.plans_on_disk(), app.outcome.plan).size == 3
}

// The tests from here on run the whole program, and read its standard error.

test "Ctrl-C saves nothing, and lists the moves" {
  expect run_typing([move_arm, ctrl_c]) == 130 and file("plan.csv") == northfield_csv
  expect Log.lines.last() == "Not saved: the move of Surgical Arm (project) to Digital Archives"
}

test "Ctrl-C lists a withdrawal, and leaves the file" {
  expect run_typing(["{down.repeat(13)}x\r", ctrl_c]) == 130 and file("plan.csv") == northfield_csv
  expect Log.lines
    == ["Not saved: the withdrawal of Battery Search from Materials (weight 1, request 16,000)"]
}

test "q asks about a rename, and Ctrl-C lists it and leaves the file" {
  expect run_typing(["{down.repeat(3)}r{clear}Reef Genomes\r", "q", ctrl_c]) == 130
  expect Stdout.out.contains("Quit?") and file("plan.csv") == northfield_csv
  expect Log.lines == ["Not saved: the rename of Coral Genomes to Reef Genomes (project)"]
}

test "SIGTERM leaves the file, and lists a unit's rename and then its edit under the new name" {
  Signals.after(2s, :term)
  _ = run_typing(["{down.repeat(14)}e{clear}2\rr{clear}Arts\r"])
  expect file("plan.csv") == northfield_csv and Signals.exit_signal == :term
  expect Log.lines == [
    "Not saved: the rename of Humanities to Arts (faculty)",
    "Not saved: the edit of Arts (faculty) (weight 1 → 2)",
  ]
}

test "a withdrawal that's written and then undone is listed as an addition" {
  expect run_typing(["{down.repeat(4)}x\r", "w", "u", "q", "d"]) == 0
  expect file("plan.csv")
    == northfield_csv.replace("project,Whale Song,Marine Biology,1,13000,,,\n", "")
  expect Log.lines
    == ["Not saved: the addition of Whale Song to Marine Biology (weight 1, request 13,000)"]
}

test "edits of a faculty and a lab of one name are both listed and headed with their kinds" {
  rows = """
    university,U,,,,,,1000
    faculty,Law,U,1,,,,
    faculty,Science,U,1,,,,
    lab,Law,Law,1,,,,
    lab,Policy,Law,1,,,,
    lab,Optics,Science,1,,,,
    project,A,Law,1,1000,,,
    project,B,Policy,1,1000,,,
    project,C,Optics,1,1000,,,
    """
  put_plan(header + rows)
  edit_next = "{down}e{clear}2\r"
  expect run_typing([edit_next, edit_next, "s", ctrl_c]) == 130
  expect Log.lines == [
    "Not saved: the edit of Law (faculty) (weight 1 → 2)",
    "Not saved: the edit of Law (lab) (weight 1 → 2)",
  ]

  text = file("award-statement.txt")
  expect text.contains("\n1. Edited Law (faculty) (weight 1 → 2)\n")
  expect text.contains("\n2. Edited Law (lab) (weight 1 → 2)\n")
  words = text.words().list().join(" ")
  expect ["A 1,000 445", "B 1,000 222", "C 1,000 333"].all(award => words.contains(award))
}

test "moves of a project and a lab of one name, to parents of one name, are both listed" {
  rows = """
    university,U,,,,,,1000
    faculty,Law,U,1,,,,
    faculty,Arts,U,1,,,,
    lab,Law,Law,1,,,,
    lab,Ethics,Arts,1,,,,
    project,Ethics,Ethics,1,1000,,,
    """
  put_plan(header + rows)
  move_last = "{end}m\r"
  expect run_typing([move_last, move_last, ctrl_c]) == 130
  expect Log.lines == [
    "Not saved: the move of Ethics (lab) to Law",
    "Not saved: the move of Ethics (project) to Law",
  ]
}

test "two renames are both listed, though their lines read alike" {
  put_plan(three_with_notes.replace(",B,", ",A to B,"))
  expect run_typing(["{down.repeat(3)}r{clear}B to Z\r", "{down}r{clear}Z\r", ctrl_c]) == 130
  expect Log.lines.count(line => line == "Not saved: the rename of A to B to Z (project)") == 2
}
