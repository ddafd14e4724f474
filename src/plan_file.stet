// A plan as a CSV file, with a row for the university and for each faculty, lab and project.
import csv
import unicode
import ./division { Credits, Weight, max_weight }
import ./plan { Plan, Unaffordable, Unit }
import ./tree { Id, Level, Needs, Role, parent_level }

// Every column has to be there, so that a misspelled heading can't drop a ceiling or a guarantee.
const columns: [Str] = [
  "kind", "name", "parent", "weight", "request", "minimum", "ceiling", "credits",
]

pub data Mistake { message: Text }

// `number` is the one that a spreadsheet shows beside the row.
data Row { number: Size, name: Text, parent: Text, role: Role, weight: Weight, credits: Credits? }

pub fn parse(text: Str) -> Plan {
  rows = read_rows(text)
  ids = ids_by_name(rows)
  units = rows.map(row => Unit {
    name: row.name,
    role: row.role,
    weight: row.weight,
    parent: find_parent(row, ids),
  })

  (university, credits) = find_university(rows)
  Plan.new(credits, units, university) catch reason {
    fail Mistake {
      message: match reason {
        :guarantees(total, _) => "the guarantees come to {total.with_commas()}, but the university has only {credits.with_commas()}"
        :requests => "the requests add up to more than {Int.max_value().with_commas()}"
      },
    }
  }
}

// Returns the text with the parents that `moved` has, and everything else byte for byte as it was.
// `saved` is the plan before the moves. It returns none if the text doesn't hold that plan.
pub fn with_moves(text: Str, saved: Plan, moved: Plan) -> Text? {
  found = parse(text) catch Mistake(_) { return none }
  if found != saved { return none }

  edit_parents(text, saved, moved) catch _ {
    panic("the text has just been read without a mistake")
  }
}

fn edit_parents(text: Str, saved: Plan, moved: Plan) -> Text {
  column = open(text).names.find("parent") else panic("open checked that every column is there")
  var changes = List<csv.Change>()
  for id, row in read_rows(text) {
    if moved.units[id].parent is some(parent) and saved.units[id].parent != parent {
      changes.push(:set(row.number, column, moved.units[parent].name))
    }
  }

  csv.with_changes(text, csv.Writer.for_programs(csv.guess_separator(text)), changes)
}

fn mistake(row_number: Size, message: Str) -> Mistake {
  Mistake { message: "row {row_number}: {message}" }
}

fn find_university(rows: [Row]) -> (Id, Credits) {
  var found: (Id, Credits)? = none
  for id, row in rows {
    credits = row.credits else continue
    if found is not none { fail mistake(row.number, "there's already a university") }
    found = (id, credits)
  }

  found else fail Mistake { message: "there's no row for the university" }
}

// A parent's kind is always known, so a name only has to be unique among its own kind.
fn ids_by_name(rows: [Row]) -> Map<(Text, Text), Id> {
  var ids = Map<(Text, Text), Id>()
  for id, row in rows {
    key = (row.role.kind(), unicode.name_key(row.name))
    if ids.get(key) is some(first) {
      fail mistake(
        row.number,
        "row {rows[first].number} already has a {key.0} called \"{row.name}\"",
      )
    }

    ids[key] = id
  }

  ids
}

fn find_parent(row: Row, ids: Map<(Text, Text), Id>) -> Id? {
  kind = Role.branch(try parent_level(row.role)).kind()
  id = ids.get((kind, unicode.name_key(row.parent)))
    else fail mistake(row.number, "there's no {kind} called \"{row.parent}\"")
  id
}

fn read_rows(text: Str) -> List<Row> {
  {
    var reader = open(text), rows = List<Row>()
    while reader.next() {
      if not reader.row.all(each => each.is_blank()) { rows.push(read_row(reader)) }
    }

    rows
  } catch csv.ParseError(e) {
    fail Mistake { message: "{e}" }
  }
}

fn open(text: Str) -> csv.Reader {
  var reader = csv.named_reader(text, csv.guess_separator(text))
  reader.rename_columns(name => name.trim().lower_ascii())
  if columns.first_where(column => not reader.names.any(name => name == column)) is some(missing) {
    fail Mistake { message: "the first row has no column called \"{missing}\"" }
  }

  reader
}

// The columns that a kind of row leaves empty. A value there would look as if it were being
// applied.
table unused_columns(role: Role) -> [Str] {
  :branch(:university) => ["parent", "weight", "request", "minimum", "ceiling"]
  :branch(_)           => ["request", "minimum", "ceiling", "credits"]
  :project(_)          => ["credits"]
}

fn read_row(reader: csv.Reader) -> Row {
  role = read_role(reader)
  for column in unused_columns(role) {
    if not cell(reader, column).is_empty() {
      fail mistake(reader.row_number, "leave \"{column}\" empty for a {role.kind()}")
    }
  }

  number = reader.row_number
  name = read_name(reader, "name")
  if role is :branch(:university) {
    return Row {
      number,
      name,
      parent: "",
      role,
      weight: 1,
      credits: read_number(reader, "credits"),
    }
  }

  weight = Weight.of(read_number(reader, "weight"))
    else fail mistake(number, "\"weight\" has to be from 1 to {max_weight.with_commas()}")
  Row { number, name, parent: read_name(reader, "parent"), role, weight, credits: none }
}

fn read_role(reader: csv.Reader) -> Role {
  kind = cell(reader, "kind").lower_ascii()
  if Level.from_name(kind) is some(level) { return :branch(level) }
  if kind != "project" {
    fail mistake(reader.row_number, "\"kind\" has to be university, faculty, lab or project")
  }

  request = read_number(reader, "request")
  minimum = read_optional_number(reader, "minimum") else 0
  ceiling = read_optional_number(reader, "ceiling")
  if ceiling is some(most) and minimum > most {
    fail mistake(reader.row_number, "the minimum is above the ceiling")
  }

  :project(Needs { request, minimum, ceiling })
}

fn cell(reader: csv.Reader, column: Str) -> Str {
  unicode.trim(reader.get(column) else panic("open checked that every column is there"))
}

fn read_name(reader: csv.Reader, column: Str) -> Text {
  name = cell(reader, column)
  if name.is_empty() { fail mistake(reader.row_number, "\"{column}\" is empty") }

  // A line break could forge a line of the statement.
  if name.chars.any(char => char.is_unsafe_to_print()) {
    fail mistake(reader.row_number, "\"{column}\" has a line break or a control character")
  }

  name
}

fn read_number(reader: csv.Reader, column: Str) -> Credits {
  read_optional_number(reader, column) else fail mistake(reader.row_number, "\"{column}\" is empty")
}

fn read_optional_number(reader: csv.Reader, column: Str) -> Credits? {
  digits = cell(reader, column)
  if digits.is_empty() { return none }
  if not digits.bytes.all(byte => byte.is_digit()) {
    fail mistake(reader.row_number, "\"{column}\" has to be a whole number, in digits alone")
  }

  number = digits.to_int() else fail mistake(reader.row_number, "\"{column}\" is too large")
  Credits(number)
}
