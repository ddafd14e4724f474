import random
import ./main { file, put_plan, run_typing }
import ./outcome { Outcome }
import ./tree { Needs }
import ./unit { Unit }
import ./testing/keys { clear, down, end, move_arm, tab }
import ./testing/plan_texts { northfield_csv, one_lab_with_notes, three_with_notes, with_arm_moved }
import ./testing/samples { Sketch, id_of }
import ./testing/sessions { pick_action, pick_move, play }

with main

// A file that's written again and again.
type Written { text: Text, plan: Plan, memory: Memory }

fn Written.new(text: Str) -> Written {
  Written { text, plan: plan_file.parse(text), memory: Memory.new() }
}

fn Written.write(edit self, wanted: Plan) -> Text {
  @text = rewrite(@text, plan_file.read(@text), @plan, wanted, edit @memory)
  @plan = wanted
  @text
}

fn with_moves(text: Str, moved: Plan) -> Text {
  var written = Written.new(text)
  written.write(moved)
}

const untidy = "\u{feff}\r\nKind;Name;Parent;Weight;Request;Minimum;Ceiling;Credits;Note\r\n"
  + "university;U;;;;;;9;\"two\nlines\"\r\n\r\n;;;;;;;;\r\nfaculty;F;u;1;;;;;\r\n"
  + "lab;L;F;1;;;;;\r\nlab;\"M; N\";F;1;;;;;\r\nproject;P;L;01;5;;;;kept"

test "saving moves changes only the parents' cells" {
  plan = plan_file.parse(untidy)
  expect with_moves(untidy, plan) == untidy
  expect with_moves(untidy, plan.moved(4, 3)) == untidy.replace("P;L;", `P;"M; N";`)
}

test "any plan reads back the same after its moves are saved, however its labs are named" (
  sketch: Sketch,
) {
  separator = each(",", ";", "\t")
  var text = sketch.csv().replace(",", separator)
  for number, name in [`"a, b; c"`, `"say ""hi"""`, "=1+1", "École", "12"] {
    text = text.replace("L{number}", name)
  }

  var plan = plan_file.parse(text), rng = random.new(sketch.seed)
  for _ in 0..each(2, 30) {
    if pick_move(plan, edit rng) is some((unit, to)) { plan = plan.moved(unit, to) }
  }

  expect plan_file.parse(with_moves(text, plan)) == plan
}

test "an edit changes only the cells whose values changed" {
  var written = Written.new(untidy)
  revised =
    written.plan.with_credits(20).with_figures(4, 1, :project(Needs { request: 5, minimum: 2 }))
  expect written.write(revised) == untidy.replace(";9;", ";20;").replace("01;5;;", "01;5;2;")
}

test "a rename changes the unit's name, and the parent cells of those directly below it" {
  var written = Written.new(untidy)
  opened = written.plan
  expect written.write(opened.renamed(4, "p")) == untidy.replace(";P;", ";p;")
  expect written.write(opened.renamed(1, "G")) == untidy.replace(";F;", ";G;")
  expect written.write(opened) == untidy
  expect written.write(opened.renamed(0, "V; W"))
    == untidy.replace(";U;", `;"V; W";`).replace(";u;", `;"V; W";`)
}

test "a new row goes last with its other columns empty, and can be taken off again" {
  var written = Written.new(untidy)
  opened = written.plan
  project = Unit {
    serial: 5,
    name: `Q; "R"`,
    role: :project(Needs { request: 7 }),
    weight: 2,
    parent: 3,
  }

  expect written.write(opened.with_project(5, project))
    == "{untidy}\r\nproject;\"Q; \"\"R\"\"\";\"M; N\";2;7;;;;\r\n"
  expect written.write(opened) == untidy
}

const top = one_lab_with_notes("")

test "a row that comes back has the figures that it had when it was withdrawn" {
  var written = Written.new("{top}project,A,l,01,10,0,,,\"one\ntwo\"\nproject,B,L,1,10,,,,\n")
  edited = written.plan.with_figures(3, 1, :project(Needs { request: 20 }))
  expect written.write(edited.without_project(3)) == "{top}project,B,L,1,10,,,,\n"
  expect written.write(edited) == "{top}project,A,l,01,20,0,,,\"one\ntwo\"\nproject,B,L,1,10,,,,\n"
}

test "a row that comes back has its own name and its lab's as they now are" {
  text = "{top}project,A,L,1,10,,,,one\nproject,B,L,1,10,,,,two\n"
  var written = Written.new(text)
  opened = written.plan
  _ = written.write(opened.renamed(3, "Z").renamed(2, "M"))
  _ = written.write(written.plan.without_project(3).renamed(3, "A"))
  expect written.write(opened) == text
}

test "a row that comes back follows columns that somebody has changed since" {
  var written = Written.new("{top}project,A,L,1,10,,,,\"a, b\"\nproject,B,L,1,10,,,,c\n")
  opened = written.plan
  _ = written.write(opened.without_project(3))
  theirs = "notes;owner;kind;name;parent;weight;request;minimum;ceiling;credits\r\n"
    + ";;university;U;;;;;;10\r\n;;faculty;F;U;1;;;;\r\n;;lab;L;F;1;;;;\r\n"
  written.text = "{theirs}d;Ann;project;B;L;1;10;;;\r\n"
  expect written.write(opened)
    == "{theirs}a, b;;project;A;L;1;10;;;\r\nd;Ann;project;B;L;1;10;;;\r\n"
}

// The sketch as somebody might keep it, with a note on each row and blank rows anywhere.
fn with_notes(sketch: Sketch, edit rng: random.Rng) -> Text {
  separator = [",", ";", "\t"][rng.below(3)]
  ending = ["\n", "\r\n"][rng.below(2)]
  var text = ""
  for number, row in sketch.csv().lines() {
    // A minimum of 0 would come back from an edit as an empty cell.
    var cells = row.split(',').map(cell => Text(cell))
    if cells[5] == "0" { cells[5] = "" }

    for _ in 0..rng.below(5) / 2 * Int(number > 0) {
      text.add(separator.repeat(8 * rng.below(2)) + ending)
    }

    note = if rng.below(2) == 0 { "note {number}" } else { "\"note\n\"\"{number}\"\"\"" }
    text.add("{cells.join(separator)}{separator}{note}{ending}")
  }

  if rng.below(2) == 0 {
    text + ending.repeat(rng.below(2))
  } else {
    Text(text.trim_suffix(ending))
  }
}

fn notes_of(text: Str) -> List<Text> {
  csv.rows(text, csv.guess_separator(text))
    .filter(row => not row[0].is_empty())
    .map(row => row[8])[1..]
}

fn expect_writes(edit written: Written, outcome: Outcome, notes: [Text]) {
  reopened = Outcome.new(plan_file.parse(written.write(outcome.plan)))
  expect reopened.university == outcome.university
  expect reopened.plan.units.map(unit => Unit { ..unit, serial: 0 })
    == outcome.plan.units.map(unit => Unit { ..unit, serial: 0 })
  expect notes_of(written.text)
    == outcome.plan.units.map(unit => Text(notes.get(unit.serial) else ""))
}

test "after any steps, undos and writes, the file has the plan and each row's own note" (
  sketch: Sketch,
) {
  var rng = random.new(sketch.seed)
  original = with_notes(sketch, edit rng)
  var written = Written.new(original)
  opened = written.plan
  play(
    opened,
    sketch.seed,
    16,
    pick_action,
    (edit session) => loop {
      if rng.below(2) == 0 {
        expect_writes(edit written, session.now(), notes_of(original))
      }

      if session.history.is_empty() or rng.below(3) > 0 { break }

      session.undo()
    },
  )

  expect written.write(opened) == original
}

test "withdrawals that were written one at a time are undone byte for byte" (sketch: Sketch) {
  var rng = random.new(sketch.seed)
  original = with_notes(sketch, edit rng)
  var written = Written.new(original), earlier = List<(Plan, Text)>()
  for _ in 0..12 {
    id = rng.below(written.plan.units.size)
    if written.plan.units[id].role is not :project(_) { continue }

    earlier.push((written.plan, written.text))
    _ = written.write(written.plan.without_project(id))
  }

  for (plan, text) in reverse earlier { expect written.write(plan) == text }
}

// The tests from here on run the whole program.

fn reopen() -> Outcome { Outcome.new(plan_file.parse(file("plan.csv"))) }

test "w writes the moves into the plan, and an undo after that can be written too" {
  expect run_typing([move_arm, "w", "q"]) == 0 and file("plan.csv") == with_arm_moved

  put_plan(northfield_csv)
  expect run_typing([move_arm, "w", "u", "w", "q"]) == 0 and file("plan.csv") == northfield_csv
}

test "w writes an edit into its own cells" {
  expect run_typing(["{down.repeat(7)}e{clear}2{down.repeat(3)}{clear}\r", "w", "q"]) == 0
  expect file("plan.csv")
    == northfield_csv.replace("Astrophysics,1,25000,,11000,", "Astrophysics,2,25000,,,")
}

test "w writes a rename into its own cell, and after an undo the file is as it was" {
  rename = "{down.repeat(4)}r{clear}Whale Acoustics\r"
  expect run_typing([rename, "w", "q"]) == 0
  expect file("plan.csv") == northfield_csv.replace("Whale Song", "Whale Acoustics")

  put_plan(northfield_csv)
  expect run_typing([rename, "w", "u", "w", "q"]) == 0 and file("plan.csv") == northfield_csv
}

test "a name that needed quotes leaves them in its cells after an undo, and nothing is unsaved" {
  expect run_typing(["{down.repeat(9)}r{clear}Robots, Inc\r", "w", "u", "w", "q"]) == 0
  expect file("plan.csv") == northfield_csv.replace("Robotics", `"Robotics"`)
  expect Log.lines.is_empty() and not Stdout.out.contains("Quit?")
}

test "an added project opens again with its name and its award" {
  name = `Folk Songs, "quux"`
  expect run_typing(["{end}a{name}{tab}1{tab}10000\r", "w", "q"]) == 0
  expect file("plan.csv")
    == northfield_csv + `project,"Folk Songs, ""quux""",Digital Archives,1,10000,,,` + "\n"
  expect not Fs.files.has("award-statement.txt")

  reopened = reopen()
  expect [name, "Dark Matter Map", "Drone Swarms", "Pulsar Timing"].map(
    each => reopened.award(id_of(reopened.plan, each))
  ) == [8_000, 32_250, 15_000, 10_750]
}

test "a new name's letters aren't commands, and it opens again without the spaces around it" {
  name = `Songs, "quux" and tales`
  expect run_typing(["{end}r{clear} {name} \r", "w", "q"]) == 0
  expect not Fs.files.has("award-statement.txt")
  expect file("plan.csv") == northfield_csv.replace("Oral Histories", `"Songs, ""quux"" and tales"`)

  reopened = reopen()
  expect reopened.award(id_of(reopened.plan, name)) == 7_000
}

// The projects' awards, in the order of the file's rows.
fn awards_in_file() -> List<Int> {
  reopened = reopen()
  reopened.plan.ids()[3..].map(id => reopened.award(id))
}

test "a withdrawal that was written can be undone, byte for byte" {
  put_plan(three_with_notes)
  expect awards_in_file() == [4, 3, 3]
  expect run_typing(["{down.repeat(3)}x\r", "w", "q"]) == 0 and awards_in_file() == [5, 5]
  expect file("plan.csv") == three_with_notes.replace("project,A,L,1,10,,,,first\n", "")

  put_plan(three_with_notes)
  expect run_typing(["{down.repeat(3)}x\r", "w", "u", "w", "q"]) == 0
  expect file("plan.csv") == three_with_notes
}

test "a renamed project keeps its row, its notes and the odd credit" {
  put_plan(three_with_notes)
  expect run_typing(["{down.repeat(3)}r{clear}Z\r", "w", "q"]) == 0
  expect file("plan.csv") == three_with_notes.replace(",A,", ",Z,")
  expect awards_in_file() == [4, 3, 3]
}

test "a project that's withdrawn and added again is the last row, with no notes" {
  put_plan(three_with_notes)
  expect run_typing(["{down.repeat(3)}x\r", "aA{tab}1{tab}10\r", "w", "q"]) == 0
  expect file("plan.csv")
    == three_with_notes.replace("project,A,L,1,10,,,,first\n", "") + "project,A,L,1,10,,,,\n"
  expect awards_in_file() == [4, 3, 3]
}
