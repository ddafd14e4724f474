import random
import tasks
import ./testing/app_steps { submit }
import ./testing/keys {
  back_tab, clear, ctrl_c, ctrl_z, down, end, escape, move_arm, page_down, tab, up,
}
import ./testing/plan_texts { header, northfield_csv, three_with_notes, with_arm_moved }
import ./testing/samples { Sketch, id_of, northfield }

with main

test "q quits, and the terminal is put back" {
  // If the q were lost, the program would rightly keep running.
  run_as_written()
  Stdin.after(2s, "q")
  expect main() == 0 and Terminal.mode is :normal
  expect Stdout.out.contains("Coral Genomes")
}

test "Ctrl-C isn't a success" {
  run_as_written()
  Stdin.after(1s, ctrl_c)
  expect main() == 130
}

test "the terminal is put back after SIGTERM" {
  run_as_written()  // If the signal were lost, the program would rightly keep running.
  Signals.after(1s, :term)
  _ = main()
  expect Terminal.mode is :normal and Signals.exit_signal == :term
}

test "it says so if there's no terminal" {
  Terminal.attached = false
  expect main() == 1 and Log.lines.any(line => line.contains("can't use the terminal"))
}

test "a plan that's missing or has a mistake is reported before the screen opens" {
  run_as_written()
  put_plan(northfield_csv.replace("Science,2", "Sience,2"))
  expect main() == 1
  expect Log.lines.last()?.ends_with(`row 7: there's no faculty called "Sience"`) == true

  _ = Fs.files.swap_remove("plan.csv")
  expect main() == 1 and Log.lines.last()?.contains("no such file") == true
  expect Stdout.out.is_empty()
}

test "s saves a statement of the tree as it now is" {
  expect run_typing([move_arm, "s", "qd"]) == 0
  expect file("award-statement.txt")
    .contains("Moved Surgical Arm from Robotics to Digital Archives")
  expect file("award-statement.txt").contains("=   24,000  awarded, 6,000 short")
  expect file("plan.csv") == northfield_csv
}

test "an earlier statement is replaced only after y" {
  Env.arguments = ["plan.csv", "--statement", "old.txt"]
  expect run_typing(["s", escape, "q"]) == 0 and file("old.txt") == "last year"
  expect run_typing(["s", "y", "q"]) == 0 and file("old.txt").starts_with("AWARD STATEMENT")
}

test "a statement never replaces the plan" {
  Env.arguments = ["plan.csv", "--statement", "./plan.csv"]
  expect run_typing(["s", "y", "q"]) == 0 and file("plan.csv") == northfield_csv
  expect Stdout.out.contains("is the plan itself")
}

test "a statement that can't be saved is reported, and the program carries on" {
  Fs.free_bytes = 0
  expect run_typing(["s", "q"]) == 0 and not Fs.files.has("award-statement.txt")
  expect Stdout.out.contains("The statement wasn't saved")
}

test "w writes the moves into the plan, and an undo after that can be written too" {
  expect run_typing([move_arm, "w", "q"]) == 0 and file("plan.csv") == with_arm_moved

  put_plan(northfield_csv)
  expect run_typing([move_arm, "w", "u", "w", "q"]) == 0 and file("plan.csv") == northfield_csv
}

test "q asks about unsaved moves" {
  expect run_typing([move_arm, "q", escape, "q", "d"]) == 0 and file("plan.csv") == northfield_csv
  expect run_typing([move_arm, "u", "q"]) == 0
  expect run_typing([move_arm, "q", "w"]) == 0 and file("plan.csv") == with_arm_moved
}

test "Ctrl-C saves nothing, and lists the moves" {
  expect run_typing([move_arm, ctrl_c]) == 130 and file("plan.csv") == northfield_csv
  expect Log.lines.last() == "Not saved: the move of Surgical Arm (project) to Digital Archives"
}

test "the program stays open if the moves can't be written" {
  Fs.free_bytes = 0
  expect run_typing([move_arm, "q", "w", ctrl_c]) == 130 and file("plan.csv") == northfield_csv
  expect Stdout.out.contains("The steps weren't saved")
}

test "a plan that somebody else has changed isn't overwritten" {
  theirs = northfield_csv.replace("13000", "14000")
  _ = tasks.all(
    () => run_typing([move_arm, "w", "qd"]),
    () => {
      _ = tasks.sleep(1500ms)
      io.save("plan.csv", theirs)
    },
  )
  expect file("plan.csv") == theirs and Stdout.out.contains("changed elsewhere")
}

test "a plan that has been removed isn't written again, and w with no moves writes nothing" {
  _ = tasks.all(
    () => run_typing(["w", move_arm, "w", "qd"]),
    () => {
      _ = tasks.sleep(2500ms)
      io.remove("plan.csv")
    },
  )
  expect not Fs.files.has("plan.csv") and Stdout.out.contains("changed elsewhere")
  expect Stdout.out.contains("There are no steps to save.")
}

test "Ctrl-C lists a withdrawal, and leaves the file" {
  expect run_typing(["{down.repeat(13)}x\r", ctrl_c]) == 130 and file("plan.csv") == northfield_csv
  expect Log.lines
    == ["Not saved: the withdrawal of Battery Search from Materials (weight 1, request 16,000)"]
}

// The projects' awards, in the order of the file's rows.
fn awards_in_file() -> List<Int> {
  reopened = App.new(plan_file.parse(file("plan.csv"))).outcome
  reopened.plan.ids()[3..].map(id => reopened.award(id))
}

test "a withdrawal that was written can be undone, byte for byte" {
  put_plan(three_with_notes)
  expect awards_in_file() == [4, 3, 3]
  expect run_typing(["{down.repeat(3)}x\r", "w", "q"]) == 0 and awards_in_file() == [5, 5]
  expect file("plan.csv") == three_with_notes.replace("project,A,L,1,10,,,,first\n", "")

  put_plan(three_with_notes)
  expect run_typing(["{down.repeat(3)}x\r", "w", "u", "w", "q"]) == 0
  expect file("plan.csv") == three_with_notes
}

test "w writes an edit into its own cells" {
  expect run_typing(["{down.repeat(7)}e{clear}2{down.repeat(3)}{clear}\r", "w", "q"]) == 0
  expect file("plan.csv")
    == northfield_csv.replace("Astrophysics,1,25000,,11000,", "Astrophysics,2,25000,,,")
}

test "an added project opens again with its name and its award" {
  name = `Folk Songs, "quux"`
  expect run_typing(["{end}a{name}{tab}1{tab}10000\r", "w", "q"]) == 0
  expect file("plan.csv")
    == northfield_csv + `project,"Folk Songs, ""quux""",Digital Archives,1,10000,,,` + "\n"
  expect not Fs.files.has("award-statement.txt")

  reopened = App.new(plan_file.parse(file("plan.csv"))).outcome
  expect [name, "Dark Matter Map", "Drone Swarms", "Pulsar Timing"].map(
    each => reopened.award(id_of(reopened.plan, each))
  ) == [8_000, 32_250, 15_000, 10_750]
}

test "w writes a rename into its own cell, and after an undo the file is as it was" {
  rename = "{down.repeat(4)}r{clear}Whale Acoustics\r"
  expect run_typing([rename, "w", "q"]) == 0
  expect file("plan.csv") == northfield_csv.replace("Whale Song", "Whale Acoustics")

  put_plan(northfield_csv)
  expect run_typing([rename, "w", "u", "w", "q"]) == 0 and file("plan.csv") == northfield_csv
}

test "a new name's letters aren't commands, and it opens again without the spaces around it" {
  name = `Songs, "quux" and tales`
  expect run_typing(["{end}r{clear} {name} \r", "w", "q"]) == 0
  expect not Fs.files.has("award-statement.txt")
  expect file("plan.csv") == northfield_csv.replace("Oral Histories", `"Songs, ""quux"" and tales"`)

  reopened = App.new(plan_file.parse(file("plan.csv"))).outcome
  expect reopened.award(id_of(reopened.plan, name)) == 7_000
}

test "q asks about a rename, and Ctrl-C lists it and leaves the file" {
  expect run_typing(["{down.repeat(3)}r{clear}Reef Genomes\r", "q", ctrl_c]) == 130
  expect Stdout.out.contains("Quit?") and file("plan.csv") == northfield_csv
  expect Log.lines == ["Not saved: the rename of Coral Genomes to Reef Genomes (project)"]
}

test "a renamed project keeps its row, its notes and the odd credit" {
  put_plan(three_with_notes)
  expect run_typing(["{down.repeat(3)}r{clear}Z\r", "w", "q"]) == 0
  expect file("plan.csv") == three_with_notes.replace(",A,", ",Z,")
  expect awards_in_file() == [4, 3, 3]
}

test "the statement has the new names, but earlier steps keep their words" {
  renames = "r{clear}Robot Surgery\r{up}r{clear}Archives\r"
  expect run_typing([move_arm, renames, "s", "qd"]) == 0
  (awards, some(steps)) =
    file("award-statement.txt").cut_text("STEPS IN THIS SESSION\n\n") else panic("it has steps")
  expect awards.contains("Robot Surgery (project") and awards.contains("Archives (lab)")
  expect not awards.contains("Surgical Arm") and not awards.contains("Digital")
  changes = """
      Drone Swarms     +5,800  18,200  →  24,000
      Dark Matter Map  -4,550  36,800  →  32,250
      Oral Histories   -1,000   7,000  →   6,000
      Pulsar Timing      -250  11,000  →  10,750
    """
  expect steps == """
    1. Moved Surgical Arm from Robotics to Digital Archives
    {changes}

    2. Renamed Surgical Arm to Robot Surgery
      No project's award changed.

    3. Renamed Digital Archives to Archives
      No project's award changed.

    NET EFFECT

    Against the plan as it was opened
    {changes}

    """
}

test "a project that's withdrawn and added again is the last row, with no notes" {
  put_plan(three_with_notes)
  expect run_typing(["{down.repeat(3)}x\r", "aA{tab}1{tab}10\r", "w", "q"]) == 0
  expect file("plan.csv")
    == three_with_notes.replace("project,A,L,1,10,,,,first\n", "") + "project,A,L,1,10,,,,\n"
  expect awards_in_file() == [4, 3, 3]
}

const withdraw_whale = "{down.repeat(4)}x"

test "Esc cancels a withdrawal though m arrives with it, and Enter then makes the move" {
  expect run_typing([withdraw_whale, "{escape}m", "\r", "s", "qd"]) == 0
  expect file("award-statement.txt").contains("""
    1. Moved Whale Song from Marine Biology to Astrophysics
      Dark Matter Map  +550  36,800  →  37,350
      Whale Song       -550  13,000  →  12,450

    NET EFFECT
    """)
}

test "Esc cancels a withdrawal though the down arrow arrives with it, and that selects the next row" {
  expect run_typing([withdraw_whale, escape + down, "r2\r", ctrl_c]) == 130
  expect Log.lines == ["Not saved: the rename of Astrophysics to Astrophysics2 (lab)"]
}

test "Esc cancels a withdrawal though Enter or q arrives with it" {
  expect run_typing([withdraw_whale, escape + each("\rq", "q"), "\r", ctrl_c]) == 0
  expect Log.lines.is_empty()
}

// Every ASCII key but Ctrl-C and Ctrl-Z, a letter that isn't ASCII, special keys and a paste.
fn every_key() -> List<Text> {
  var keys = List.filled_by(128, code => "{Char(u8(code))}")
  keys.retain(key => key != ctrl_c and key != ctrl_z)
  keys + ["é", up, down, "\x1bOB", end, page_down, back_tab, "\x1b[200~m\x1b[201~"]
}

// What these keys leave in the plan's file and the unsaved list. She then presses Enter, and
// renames whatever is selected. With an edit unsaved, q only asks.
fn result_of(groups: List<Str>) -> (Text, List<Text>) {
  plan = three_with_notes.replace("lab,L,", "lab,M,F,1,,,,,\nlab,L,")
  Fs.files = Map.of_pairs([("plan.csv", copy plan.bytes)])
  (Terminal.columns, Terminal.rows) = (40, 10)  // A small screen is quicker to draw.
  Log.lines.clear()
  expect run_typing(["{end}e0\r"] + groups + ["\r", escape, "r2\r", ctrl_c]) == 130
  (file("plan.csv"), Log.lines.map(line => Text(line)))
}

test "Esc and any key do the same together as a second apart, in any preview or question" {
  start = each("x", "m", "e0", "rs", "aKelp{tab}1{tab}5", "q")
  key = each(every_key())
  expect result_of([start, escape + key]) == result_of([start, escape, key])
}

test "Esc cancels a step though the keys that arrive with it begin like a terminal's reply" {
  start = each("x", "e0")
  expect result_of([start, escape + each("P1", "]l", "_G")]) == result_of([start, escape])
}

test "a special key that the program has no use for doesn't cancel a step" {
  key = each("\x1b[E", "\x1bOP", "\x1b[1;3C", "\x1b[25~")
  expect result_of(["x", key]) == result_of(["x"])
}

test "edits of a faculty and a lab of one name are both listed and headed with their kinds" {
  rows = """
    university,U,,,,,,1000
    faculty,Law,U,1,,,,
    faculty,Science,U,1,,,,
    lab,Law,Law,1,,,,
    lab,Policy,Law,1,,,,
    lab,Optics,Science,1,,,,
    project,A,Law,1,1000,,,
    project,B,Policy,1,1000,,,
    project,C,Optics,1,1000,,,
    """
  put_plan(header + rows)
  edit_next = "{down}e{clear}2\r"
  expect run_typing([edit_next, edit_next, "s", ctrl_c]) == 130
  expect Log.lines == [
    "Not saved: the edit of Law (faculty) (weight 1 → 2)",
    "Not saved: the edit of Law (lab) (weight 1 → 2)",
  ]

  text = file("award-statement.txt")
  expect text.contains("\n1. Edited Law (faculty) (weight 1 → 2)\n")
  expect text.contains("\n2. Edited Law (lab) (weight 1 → 2)\n")
  words = text.words().list().join(" ")
  expect ["A 1,000 445", "B 1,000 222", "C 1,000 333"].all(award => words.contains(award))
}

test "moves of a project and a lab of one name, to parents of one name, are both listed" {
  rows = """
    university,U,,,,,,1000
    faculty,Law,U,1,,,,
    faculty,Arts,U,1,,,,
    lab,Law,Law,1,,,,
    lab,Ethics,Arts,1,,,,
    project,Ethics,Ethics,1,1000,,,
    """
  put_plan(header + rows)
  move_last = "{end}m\r"
  expect run_typing([move_last, move_last, ctrl_c]) == 130
  expect Log.lines == [
    "Not saved: the move of Ethics (lab) to Law",
    "Not saved: the move of Ethics (project) to Law",
  ]
}

test "two renames are both listed, though their lines read alike" {
  put_plan(three_with_notes.replace(",B,", ",A to B,"))
  expect run_typing(["{down.repeat(3)}r{clear}B to Z\r", "{down}r{clear}Z\r", ctrl_c]) == 130
  expect Log.lines.count(line => line == "Not saved: the rename of A to B to Z (project)") == 2
}

// Moves the selected unit somewhere, or types a 2 after its name or its first figure.
fn make_any_step(edit app: App, edit rng: random.Rng) {
  match rng.below(6) {
    0 => app.start_edit()
    1 => app.start_rename()
    else => app.start_move()
  }

  if app.panel.form() is some(form) {
    var fields = copy form.fields
    fields[0].text.add("2")
    app.retype(fields)
  } else {
    app.try_destination(rng.below(4))
  }

  app.confirm()
}

test "whatever the units are called, each unsaved change has its own line, which says whose it is" (
  sketch: Sketch,
) {
  saved = sketch.plan_with_namesakes()
  var app = App.new(saved), rng = random.new(sketch.seed)
  for _ in 0..20 {
    app.select_row(rng.below(app.rows.size))
    make_any_step(edit app, edit rng)
  }

  var wanted = List<(Text, Text)>()
  for id, unit in app.outcome.plan.units {
    whose = "{unit.name} ({unit.role.kind()})"
    has_new_credits = id == saved.university and app.outcome.plan.credits != saved.credits
    if unit.name != saved.units[id].name { wanted.push(("rename", whose)) }
    if unit.parent != saved.units[id].parent { wanted.push(("move", whose)) }
    if unit.weight != saved.units[id].weight or has_new_credits { wanted.push(("edit", whose)) }
  }

  list_unsaved(app)
  expect Log.lines.size == wanted.size
  for at, (noun, whose) in wanted {
    expect Log.lines[at].starts_with("Not saved: the {noun} of ") and Log.lines[at].contains(whose)
  }
}

test "a change is listed once, however many failed writes may also lack it" {
  var app = App.new(northfield())
  for row in [1, 2, 3] {
    if row > 1 { app.mark_in_doubt(none, app.memory) }
    app.select_row(row)
    app.start_rename()
    submit(edit app, ["N{row}"])
  }

  list_unsaved(app)
  expect Log.lines.size == 3
}
