import random
import tasks
import ./testing/app_steps { submit }
import ./testing/keys { clear, ctrl_c, down, end, escape, move_arm, tab, up }
import ./testing/plan_texts { northfield_csv, three_with_notes, with_arm_moved }
import ./testing/samples { Sketch, id_of, northfield }

with main

test "q quits, and the terminal is put back" {
  // If the q were lost, the program would rightly keep running.
  run_as_written()
  Stdin.after(2s, "q")
  expect main() == 0 and Terminal.mode is :normal
  expect Stdout.out.contains("Coral Genomes")
}

test "Ctrl-C isn't a success" {
  run_as_written()
  Stdin.after(1s, ctrl_c)
  expect main() == 130
}

test "the terminal is put back after SIGTERM" {
  run_as_written()  // If the signal were lost, the program would rightly keep running.
  Signals.after(1s, :term)
  _ = main()
  expect Terminal.mode is :normal and Signals.exit_signal == :term
}

test "it says so if there's no terminal" {
  Terminal.attached = false
  expect main() == 1 and Log.lines.any(line => line.contains("can't use the terminal"))
}

test "a plan that's missing or has a mistake is reported before the screen opens" {
  run_as_written()
  put_plan(northfield_csv.replace("Science,2", "Sience,2"))
  expect main() == 1
  expect Log.lines.last()?.ends_with(`row 7: there's no faculty called "Sience"`) == true

  _ = Fs.files.swap_remove("plan.csv")
  expect main() == 1 and Log.lines.last()?.contains("no such file") == true
  expect Stdout.out.is_empty()
}

test "s saves a statement of the tree as it now is" {
  expect run_typing([move_arm, "s", "qd"]) == 0
  expect file("award-statement.txt")
    .contains("Moved Surgical Arm from Robotics to Digital Archives")
  expect file("award-statement.txt").contains("=   24,000  awarded, 6,000 short")
  expect file("plan.csv") == northfield_csv
}

test "an earlier statement is replaced only after y" {
  Env.arguments = ["plan.csv", "--statement", "old.txt"]
  expect run_typing(["s", escape, "q"]) == 0 and file("old.txt") == "last year"
  expect run_typing(["s", "y", "q"]) == 0 and file("old.txt").starts_with("AWARD STATEMENT")
}

test "a statement never replaces the plan" {
  Env.arguments = ["plan.csv", "--statement", "./plan.csv"]
  expect run_typing(["s", "y", "q"]) == 0 and file("plan.csv") == northfield_csv
  expect Stdout.out.contains("is the plan itself")
}

test "a statement that can't be saved is reported, and the program carries on" {
  Fs.free_bytes = 0
  expect run_typing(["s", "q"]) == 0 and not Fs.files.has("award-statement.txt")
  expect Stdout.out.contains("The statement wasn't saved")
}

test "w writes the moves into the plan, and an undo after that can be written too" {
  expect run_typing([move_arm, "w", "q"]) == 0 and file("plan.csv") == with_arm_moved

  put_plan(northfield_csv)
  expect run_typing([move_arm, "w", "u", "w", "q"]) == 0 and file("plan.csv") == northfield_csv
}

test "q asks about unsaved moves" {
  expect run_typing([move_arm, "q", escape, "q", "d"]) == 0 and file("plan.csv") == northfield_csv
  expect run_typing([move_arm, "u", "q"]) == 0
  expect run_typing([move_arm, "q", "w"]) == 0 and file("plan.csv") == with_arm_moved
}

test "the program stays open if the moves can't be written" {
  Fs.free_bytes = 0
  expect run_typing([move_arm, "q", "w", ctrl_c]) == 130 and file("plan.csv") == northfield_csv
  expect Stdout.out.contains("The steps weren't saved")
}

test "a plan that somebody else has changed isn't overwritten" {
  theirs = northfield_csv.replace("13000", "14000")
  _ = tasks.all(
    () => run_typing([move_arm, "w", "qd"]),
    () => {
      _ = tasks.sleep(1500ms)
      io.save("plan.csv", theirs)
    },
  )
  expect file("plan.csv") == theirs and Stdout.out.contains("changed elsewhere")
}

test "a plan that has been removed isn't written again, and w with no moves writes nothing" {
  _ = tasks.all(
    () => run_typing(["w", move_arm, "w", "qd"]),
    () => {
      _ = tasks.sleep(2500ms)
      io.remove("plan.csv")
    },
  )
  expect not Fs.files.has("plan.csv") and Stdout.out.contains("changed elsewhere")
  expect Stdout.out.contains("There are no steps to save.")
}

// The projects' awards, in the order of the file's rows.
fn awards_in_file() -> List<Int> {
  reopened = App.new(plan_file.parse(file("plan.csv"))).outcome
  reopened.plan.ids()[3..].map(id => reopened.award(id))
}

test "a withdrawal that was written can be undone, byte for byte" {
  put_plan(three_with_notes)
  expect awards_in_file() == [4, 3, 3]
  expect run_typing(["{down.repeat(3)}x\r", "w", "q"]) == 0 and awards_in_file() == [5, 5]
  expect file("plan.csv") == three_with_notes.replace("project,A,L,1,10,,,,first\n", "")

  put_plan(three_with_notes)
  expect run_typing(["{down.repeat(3)}x\r", "w", "u", "w", "q"]) == 0
  expect file("plan.csv") == three_with_notes
}

test "w writes an edit into its own cells" {
  expect run_typing(["{down.repeat(7)}e{clear}2{down.repeat(3)}{clear}\r", "w", "q"]) == 0
  expect file("plan.csv")
    == northfield_csv.replace("Astrophysics,1,25000,,11000,", "Astrophysics,2,25000,,,")
}

test "an added project opens again with its name and its award" {
  name = `Folk Songs, "quux"`
  expect run_typing(["{end}a{name}{tab}1{tab}10000\r", "w", "q"]) == 0
  expect file("plan.csv")
    == northfield_csv + `project,"Folk Songs, ""quux""",Digital Archives,1,10000,,,` + "\n"
  expect not Fs.files.has("award-statement.txt")

  reopened = App.new(plan_file.parse(file("plan.csv"))).outcome
  expect [name, "Dark Matter Map", "Drone Swarms", "Pulsar Timing"].map(
    each => reopened.award(id_of(reopened.plan, each))
  ) == [8_000, 32_250, 15_000, 10_750]
}

test "w writes a rename into its own cell, and after an undo the file is as it was" {
  rename = "{down.repeat(4)}r{clear}Whale Acoustics\r"
  expect run_typing([rename, "w", "q"]) == 0
  expect file("plan.csv") == northfield_csv.replace("Whale Song", "Whale Acoustics")

  put_plan(northfield_csv)
  expect run_typing([rename, "w", "u", "w", "q"]) == 0 and file("plan.csv") == northfield_csv
}

test "a new name's letters aren't commands, and it opens again without the spaces around it" {
  name = `Songs, "quux" and tales`
  expect run_typing(["{end}r{clear} {name} \r", "w", "q"]) == 0
  expect not Fs.files.has("award-statement.txt")
  expect file("plan.csv") == northfield_csv.replace("Oral Histories", `"Songs, ""quux"" and tales"`)

  reopened = App.new(plan_file.parse(file("plan.csv"))).outcome
  expect reopened.award(id_of(reopened.plan, name)) == 7_000
}

test "a renamed project keeps its row, its notes and the odd credit" {
  put_plan(three_with_notes)
  expect run_typing(["{down.repeat(3)}r{clear}Z\r", "w", "q"]) == 0
  expect file("plan.csv") == three_with_notes.replace(",A,", ",Z,")
  expect awards_in_file() == [4, 3, 3]
}

test "the statement has the new names, but earlier steps keep their words" {
  renames = "r{clear}Robot Surgery\r{up}r{clear}Archives\r"
  expect run_typing([move_arm, renames, "s", "qd"]) == 0
  (awards, some(steps)) =
    file("award-statement.txt").cut_text("STEPS IN THIS SESSION\n\n") else panic("it has steps")
  expect awards.contains("Robot Surgery (project") and awards.contains("Archives (lab)")
  expect not awards.contains("Surgical Arm") and not awards.contains("Digital")
  changes = """
      Drone Swarms     +5,800  18,200  →  24,000
      Dark Matter Map  -4,550  36,800  →  32,250
      Oral Histories   -1,000   7,000  →   6,000
      Pulsar Timing      -250  11,000  →  10,750
    """
  expect steps == """
    1. Moved Surgical Arm from Robotics to Digital Archives
    {changes}

    2. Renamed Surgical Arm to Robot Surgery
      No project's award changed.

    3. Renamed Digital Archives to Archives
      No project's award changed.

    NET EFFECT

    Against the plan as it was opened
    {changes}

    """
}

test "a project that's withdrawn and added again is the last row, with no notes" {
  put_plan(three_with_notes)
  expect run_typing(["{down.repeat(3)}x\r", "aA{tab}1{tab}10\r", "w", "q"]) == 0
  expect file("plan.csv")
    == three_with_notes.replace("project,A,L,1,10,,,,first\n", "") + "project,A,L,1,10,,,,\n"
  expect awards_in_file() == [4, 3, 3]
}

// Moves the selected unit somewhere, or types a 2 after its name or its first figure.
fn make_any_step(edit app: App, edit rng: random.Rng) {
  match rng.below(6) {
    0 => app.start_edit()
    1 => app.start_rename()
    else => app.start_move()
  }

  if app.panel.form() is some(form) {
    var fields = copy form.fields
    fields[0].text.add("2")
    app.retype(fields)
  } else {
    app.try_destination(rng.below(4))
  }

  app.confirm()
}

test "whatever the units are called, each unsaved change has its own line, which says whose it is" (
  sketch: Sketch,
) {
  saved = sketch.plan_with_namesakes()
  var app = App.new(saved), rng = random.new(sketch.seed)
  for _ in 0..20 {
    app.select_row(rng.below(app.rows.size))
    make_any_step(edit app, edit rng)
  }

  var wanted = List<(Text, Text)>()
  for id, unit in app.outcome.plan.units {
    whose = "{unit.name} ({unit.role.kind()})"
    has_new_credits = id == saved.university and app.outcome.plan.credits != saved.credits
    if unit.name != saved.units[id].name { wanted.push(("rename", whose)) }
    if unit.parent != saved.units[id].parent { wanted.push(("move", whose)) }
    if unit.weight != saved.units[id].weight or has_new_credits { wanted.push(("edit", whose)) }
  }

  list_unsaved(app)
  expect Log.lines.size == wanted.size
  for at, (noun, whose) in wanted {
    expect Log.lines[at].starts_with("Not saved: the {noun} of ") and Log.lines[at].contains(whose)
  }
}

test "a change is listed once, however many failed writes may also lack it" {
  var app = App.new(northfield())
  for row in [1, 2, 3] {
    if row > 1 { app.mark_in_doubt(none, app.memory) }
    app.select_row(row)
    app.start_rename()
    submit(edit app, ["N{row}"])
  }

  list_unsaved(app)
  expect Log.lines.size == 3
}
