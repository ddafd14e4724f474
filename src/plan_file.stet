// A plan as a CSV file, with a row for the university and for each faculty, lab and project.
import csv
import unicode
import ./cells { Mistake }
import ./division { Credits, Weight }
import ./plan { Plan }
import ./tree { Id, Level, Role, depth, parent_level }
import ./unit { Key, Unit, folded, key_of }

// Every column has to be there, so that a misspelled heading can't drop a ceiling or a guarantee.
const columns: [Str] = [
  "kind", "name", "parent", "weight", "request", "minimum", "ceiling", "credits",
]

// `number` is the one that a spreadsheet shows beside the row.
data Row { number: Size, name: Text, parent: Text, role: Role, weight: Weight, credits: Credits? }

// A plan, and where it is in its file. Rows are numbered from 1, as in a spreadsheet.
pub data Sheet {
  plan: Plan,
  separator: csv.Separator,
  columns: List<Text>,
  header_row: Size,
  unit_rows: List<Size>,
}

pub fn parse(text: Str) -> Plan { read(text).plan }

pub fn read(text: Str) -> Sheet {
  {
    separator = csv.guess_separator(text)
    var reader = open(text, separator)
    header_row = reader.row_number
    rows = read_rows(edit reader)
    Sheet {
      plan: plan_of(rows),
      separator,
      columns: reader.names,
      header_row,
      unit_rows: rows.map(row => row.number),
    }
  } catch csv.ParseError(e) {
    fail Mistake { message: "{e}" }
  }
}

// Whether it has these units and figures in this order. A file has no serials.
pub fn Sheet.holds(self, plan: Plan) -> Bool {
  @plan.credits == plan.credits
    and @plan.units.size == plan.units.size
    and every id, unit in plan.units {
      @plan.units[id] == Unit { ..unit, serial: @plan.units[id].serial }
    }
}

pub fn opens_as(text: Str, plan: Plan) -> Bool {
  sheet = read(text) catch _ { return false }
  sheet.holds(plan)
}

fn plan_of(rows: [Row]) -> Plan {
  ids = ids_by_name(rows)
  var units = List<Unit>()
  for serial, row in rows {
    invariant units.size == serial
    invariant every id, unit in units { unit.name == rows[id].name and unit.role == rows[id].role }

    parent = find_parent(row, ids)
    units.push(Unit { serial, name: row.name, role: row.role, weight: row.weight, parent })
  }

  (university, credits) = find_university(rows)
  Plan.new(credits, units, university) catch reason { fail cells.explain(reason) }
}

fn mistake(row_number: Size, message: Str) -> Mistake {
  Mistake { message: "row {row_number}: {message}" }
}

fn find_university(rows: [Row]) -> (Id, Credits) {
  var found: (Id, Credits)? = none
  for id, row in rows {
    credits = row.credits else continue
    if found is not none { fail mistake(row.number, "there's already a university") }
    found = (id, credits)
  }

  found else fail Mistake { message: "there's no row for the university" }
}

fn ids_by_name(rows: [Row]) -> Map<Key, Id> {
  claim if succeeds { are_named_apart(rows) }

  var ids = Map<Key, Id>()
  for id, row in rows {
    invariant are_named_apart(rows[..id])
    invariant every other in 0..id {
      folded(rows[other].name) is some(name)
        and ids.has(Key { kind: rows[other].role.kind(), folded: name })
    }

    key = key_of(row.role, row.name)
    if ids.get(key) is some(first) {
      fail mistake(
        row.number,
        "row {rows[first].number} already has a {row.role.kind().name} called \"{row.name}\"",
      )
    }

    ids[key] = id
  }

  ids
}

spec fn are_named_apart(rows: [Row]) -> Bool {
  every id, row in rows {
    every other in 0..id {
      depth(rows[other].role) != depth(row.role) or folded(rows[other].name) != folded(row.name)
    }
  }
}

fn find_parent(row: Row, ids: Map<Key, Id>) -> Id? {
  role = Role.branch(try parent_level(row.role))
  id = ids.get(key_of(role, row.parent))
    else fail mistake(row.number, "there's no {role.kind().name} called \"{row.parent}\"")
  id
}

fn read_rows(edit reader: csv.Reader) -> List<Row> {
  var rows = List<Row>()
  while reader.next() {
    if reader.row.all(each => each.is_blank()) { continue }

    rows.push(read_row(reader) catch e { fail mistake(reader.row_number, e.message) })
  }

  rows
}

fn open(text: Str, separator: csv.Separator) -> csv.Reader {
  var reader = csv.named_reader(text, separator)
  reader.rename_columns(name => name.trim().lower_ascii())
  if columns.first_where(column => not reader.names.any(name => name == column)) is some(missing) {
    fail Mistake { message: "the first row has no column called \"{missing}\"" }
  }

  reader
}

// The columns that a kind of row leaves empty. A value there would look as if it were being
// applied.
table unused_columns(role: Role) -> [Str] {
  :branch(:university) => ["parent", "weight", "request", "minimum", "ceiling"]
  :branch(_)           => ["request", "minimum", "ceiling", "credits"]
  :project(_)          => ["credits"]
}

fn read_row(reader: csv.Reader) -> Row {
  role = read_role(reader)
  for column in unused_columns(role) {
    if not cell(reader, column).is_empty() {
      fail Mistake { message: "leave \"{column}\" empty for a {role.kind().name}" }
    }
  }

  number = reader.row_number
  name = cells.read_name("name", cell(reader, "name"))
  if role is :branch(:university) {
    credits = cells.read_number("credits", cell(reader, "credits"))
    return Row { number, name, parent: "", role, weight: 1, credits }
  }

  weight = cells.read_weight(cell(reader, "weight"))
  parent = cells.read_name("parent", cell(reader, "parent"))
  Row { number, name, parent, role, weight, credits: none }
}

fn read_role(reader: csv.Reader) -> Role {
  kind = cell(reader, "kind").lower_ascii()
  if Level.from_name(kind) is some(level) { return :branch(level) }
  if kind != "project" {
    fail Mistake { message: "\"kind\" has to be university, faculty, lab or project" }
  }

  :project(
    cells.read_needs(cell(reader, "request"), cell(reader, "minimum"), cell(reader, "ceiling"))
  )
}

fn cell(reader: csv.Reader, column: Str) -> Str {
  unicode.trim(reader.get(column) else panic("open checked that every column is there"))
}
