import random
import ./outcome { Outcome }
import ./plan { Unit }
import ./tree { Needs }
import ./testing/plan_texts { one_lab_with_notes }
import ./testing/samples { Sketch }
import ./testing/sessions { pick_action, pick_move, play }

// A file that's written again and again.
type Written { text: Text, plan: Plan, memory: Memory }

fn Written.new(text: Str) -> Written {
  Written { text, plan: plan_file.parse(text), memory: Memory.new() }
}

fn Written.write(edit self, wanted: Plan) -> Text {
  @text = rewrite(@text, plan_file.read(@text), @plan, wanted, edit @memory)
  @plan = wanted
  @text
}

fn with_moves(text: Str, moved: Plan) -> Text {
  var file = Written.new(text)
  file.write(moved)
}

const untidy = "\u{feff}\r\nKind;Name;Parent;Weight;Request;Minimum;Ceiling;Credits;Note\r\n"
  + "university;U;;;;;;9;\"two\nlines\"\r\n\r\n;;;;;;;;\r\nfaculty;F;u;1;;;;;\r\n"
  + "lab;L;F;1;;;;;\r\nlab;\"M; N\";F;1;;;;;\r\nproject;P;L;01;5;;;;kept"

test "saving moves changes only the parents' cells" {
  plan = plan_file.parse(untidy)
  expect with_moves(untidy, plan) == untidy
  expect with_moves(untidy, plan.moved(4, 3)) == untidy.replace("P;L;", `P;"M; N";`)
}

test "any plan reads back the same after its moves are saved, however its labs are named" (
  sketch: Sketch,
) {
  separator = each(",", ";", "\t")
  var text = sketch.csv().replace(",", separator)
  for number, name in [`"a, b; c"`, `"say ""hi"""`, "=1+1", "École", "12"] {
    text = text.replace("L{number}", name)
  }

  var plan = plan_file.parse(text), rng = random.new(sketch.seed)
  for _ in 0..each(2, 30) {
    if pick_move(plan, edit rng) is some((unit, to)) { plan = plan.moved(unit, to) }
  }

  expect plan_file.parse(with_moves(text, plan)) == plan
}

test "an edit changes only the cells whose values changed" {
  var file = Written.new(untidy)
  revised =
    file.plan.with_credits(20).with_figures(4, 1, :project(Needs { request: 5, minimum: 2 }))
  expect file.write(revised) == untidy.replace(";9;", ";20;").replace("01;5;;", "01;5;2;")
}

test "a rename changes the unit's name, and the parent cells of those directly below it" {
  var file = Written.new(untidy)
  opened = file.plan
  expect file.write(opened.renamed(4, "p")) == untidy.replace(";P;", ";p;")
  expect file.write(opened.renamed(1, "G")) == untidy.replace(";F;", ";G;")
  expect file.write(opened) == untidy
  expect file.write(opened.renamed(0, "V; W"))
    == untidy.replace(";U;", `;"V; W";`).replace(";u;", `;"V; W";`)
}

test "a new row goes last with its other columns empty, and can be taken off again" {
  var file = Written.new(untidy)
  opened = file.plan
  project = Unit {
    serial: 5,
    name: `Q; "R"`,
    role: :project(Needs { request: 7 }),
    weight: 2,
    parent: 3,
  }

  expect file.write(opened.with_project(5, project))
    == "{untidy}\r\nproject;\"Q; \"\"R\"\"\";\"M; N\";2;7;;;;\r\n"
  expect file.write(opened) == untidy
}

const top = one_lab_with_notes("")

test "a row that comes back has the figures that it had when it was withdrawn" {
  var file = Written.new("{top}project,A,l,01,10,0,,,\"one\ntwo\"\nproject,B,L,1,10,,,,\n")
  edited = file.plan.with_figures(3, 1, :project(Needs { request: 20 }))
  expect file.write(edited.without_project(3)) == "{top}project,B,L,1,10,,,,\n"
  expect file.write(edited) == "{top}project,A,l,01,20,0,,,\"one\ntwo\"\nproject,B,L,1,10,,,,\n"
}

test "a row that comes back has its own name and its lab's as they now are" {
  text = "{top}project,A,L,1,10,,,,one\nproject,B,L,1,10,,,,two\n"
  var file = Written.new(text)
  opened = file.plan
  _ = file.write(opened.renamed(3, "Z").renamed(2, "M"))
  _ = file.write(file.plan.without_project(3).renamed(3, "A"))
  expect file.write(opened) == text
}

test "a row that comes back follows columns that somebody has changed since" {
  var file = Written.new("{top}project,A,L,1,10,,,,\"a, b\"\nproject,B,L,1,10,,,,c\n")
  opened = file.plan
  _ = file.write(opened.without_project(3))
  theirs = "notes;owner;kind;name;parent;weight;request;minimum;ceiling;credits\r\n"
    + ";;university;U;;;;;;10\r\n;;faculty;F;U;1;;;;\r\n;;lab;L;F;1;;;;\r\n"
  file.text = "{theirs}d;Ann;project;B;L;1;10;;;\r\n"
  expect file.write(opened) == "{theirs}a, b;;project;A;L;1;10;;;\r\nd;Ann;project;B;L;1;10;;;\r\n"
}

// The sketch as somebody might keep it, with a note on each row and blank rows anywhere.
fn with_notes(sketch: Sketch, edit rng: random.Rng) -> Text {
  separator = [",", ";", "\t"][rng.below(3)]
  ending = ["\n", "\r\n"][rng.below(2)]
  var text = ""
  for number, row in sketch.csv().lines() {
    // A minimum of 0 would come back from an edit as an empty cell.
    var cells = row.split(',').map(cell => Text(cell))
    if cells[5] == "0" { cells[5] = "" }

    for _ in 0..rng.below(5) / 2 * Int(number > 0) {
      text.add(separator.repeat(8 * rng.below(2)) + ending)
    }

    note = if rng.below(2) == 0 { "note {number}" } else { "\"note\n\"\"{number}\"\"\"" }
    text.add("{cells.join(separator)}{separator}{note}{ending}")
  }

  if rng.below(2) == 0 {
    text + ending.repeat(rng.below(2))
  } else {
    Text(text.trim_suffix(ending))
  }
}

fn notes_of(text: Str) -> List<Text> {
  csv.rows(text, csv.guess_separator(text))
    .filter(row => not row[0].is_empty())
    .map(row => row[8])[1..]
}

fn expect_writes(edit file: Written, outcome: Outcome, notes: [Text]) {
  reopened = Outcome.new(plan_file.parse(file.write(outcome.plan)))
  expect reopened.university == outcome.university
  expect reopened.plan.units.map(unit => Unit { ..unit, serial: 0 })
    == outcome.plan.units.map(unit => Unit { ..unit, serial: 0 })
  expect notes_of(file.text) == outcome.plan.units.map(unit => Text(notes.get(unit.serial) else ""))
}

test "after any steps, undos and writes, the file has the plan and each row's own note" (
  sketch: Sketch,
) {
  var rng = random.new(sketch.seed)
  original = with_notes(sketch, edit rng)
  var file = Written.new(original)
  opened = file.plan
  play(
    opened,
    sketch.seed,
    16,
    pick_action,
    (edit session) => loop {
      if rng.below(2) == 0 { expect_writes(edit file, session.now(), notes_of(original)) }
      if session.history.is_empty() or rng.below(3) > 0 { break }

      session.undo()
    },
  )

  expect file.write(opened) == original
}

test "withdrawals that were written one at a time are undone byte for byte" (sketch: Sketch) {
  var rng = random.new(sketch.seed)
  original = with_notes(sketch, edit rng)
  var file = Written.new(original), earlier = List<(Plan, Text)>()
  for _ in 0..12 {
    id = rng.below(file.plan.units.size)
    if file.plan.units[id].role is not :project(_) { continue }

    earlier.push((file.plan, file.text))
    _ = file.write(file.plan.without_project(id))
  }

  for (plan, text) in reverse earlier { expect file.write(plan) == text }
}
