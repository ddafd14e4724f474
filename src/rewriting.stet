// Writes a revised plan into the text of its file, and leaves the rest byte for byte as it was.
import csv
import ./figures
import ./plan { Plan }
import ./plan_file { Sheet }
import ./tree { Id }
import ./unit { Serial }

data Layout { separator: csv.Separator, columns: List<Text>, ending: csv.LineEnding }
data Cell { column: Text, text: Text }

// `values` is what its line says, and `blanks_above` counts blank rows from the header down.
data RemovedRow { line: Text, layout: Layout, values: List<Cell>, blanks_above: Size }

// What it takes to undo earlier writes, and the file no longer says.
pub type Memory {
  removed: Map<Serial, RemovedRow>,
  // The row that ended the file with no line break, and was given one when another was added.
  unended: Serial?,
}

pub fn Memory.new() -> Memory { Memory { removed: Map(), unended: none } }

// Returns the text with the units and figures of `wanted`. The sheet was read from the text, and
// `saved` is its plan with the session's serials.
pub fn rewrite(text: Str, sheet: Sheet, saved: Plan, wanted: Plan, edit memory: Memory) -> Text {
  lines = split_rows(text)
  ending: csv.LineEnding = if lines[sheet.header_row - 1].ends_with("\r\n") { :crlf } else { :lf }
  var draft = Draft {
    layout: Layout { separator: sheet.separator, columns: sheet.columns, ending },
    lines: lines[..sheet.header_row].map(line => Text(line)),
  }

  // Serials rise down both plans, so one pass merges them.
  var was: Id = 0, now: Id = 0, blanks: Size = 0
  for index in sheet.header_row..lines.size {
    is_blank = sheet.unit_rows.get(was) != index + 1
    while is_missing(wanted, now, saved, was)
        and (not is_blank or memory.was_above(wanted.units[now].serial, blanks)) {
      draft.add_missing(wanted, now, memory)
      now += 1
    }

    if is_blank {
      draft.add(lines[index], none)
      blanks += 1
      continue
    }

    serial = saved.units[was].serial
    if wanted.units.get(now)?.serial == serial {
      draft.add(lines[index], serial)
      if not wanted.says_the_same(now, saved, was) {
        draft.revise(values(saved, was), values(wanted, now))
      }

      now += 1
    } else {
      memory.removed[serial] = RemovedRow {
        line: lines[index],
        layout: draft.layout,
        values: values(saved, was),
        blanks_above: blanks,
      }
    }

    was += 1
  }

  for id in now..wanted.units.size { draft.add_missing(wanted, id, memory) }

  draft.finish(edit memory, saved.units.last()?.serial)
}

// Whether the next unit that's wanted comes before the next one that's in the file.
fn is_missing(wanted: Plan, now: Id, saved: Plan, was: Id) -> Bool {
  unit = wanted.units.get(now) else return false
  following = saved.units.get(was) else return true
  unit.serial < following.serial
}

// Whether it was removed from above the blank row that has this many others above it.
fn Memory.was_above(self, serial: Serial, blanks: Size) -> Bool {
  @removed.get(serial) is some(row) and row.blanks_above <= blanks
}

// Each row with its line break. The text has been read as CSV, so its quotes pair up.
fn split_rows(text: Str) -> List<Str> {
  var rows = List<Str>(), start = 0, is_quoted = false
  for at, byte in text.bytes {
    if byte == '"' { is_quoted = not is_quoted }
    if byte == '\n' and not is_quoted {
      rows.push(text[start..at + 1])
      start = at + 1
    }
  }

  if start < text.size { rows.push(text[start..]) }
  rows
}

// What a unit's row has to say.
fn values(plan: Plan, id: Id) -> List<Cell> {
  unit = plan.units[id]
  var cells: List<Cell> = [
    Cell { column: "kind", text: unit.role.kind().name },
    Cell { column: "name", text: unit.name },
    Cell { column: "parent", text: if unit.parent is none { "" } else { plan.parent_name(id) } },
  ]

  for figure in figures.of(plan, id) {
    cells.push(Cell { column: figure.column.name, text: figure.digits() })
  }

  cells
}

// A row with each cell under its own heading, and the other columns empty.
fn Layout.line(self, take cells: List<Cell>) -> Text {
  var writer = csv.Writer.for_programs(@separator, @ending)
  for column in @columns {
    position = cells.find_where(cell => cell.column == column)
    writer.write_cell(if position is some(at) { cells.remove(at).text } else { "" })
  }

  writer.take_text()
}

// Somebody may have changed the columns since it was removed, or saved the file another way.
fn RemovedRow.line_in(self, layout: Layout) -> Text {
  if layout == @layout { return @line }

  rows = csv.rows(@line, @layout.separator) catch _ { panic("it has been read before") }
  layout.line(List.filled_by(rows[0].size, at => Cell {
    column: @layout.columns[at],
    text: rows[0][at],
  }))
}

// The rows of the new text so far, and the cells that have yet to be changed in them.
type Draft {
  layout: Layout,
  lines: List<Text>,
  changes: List<csv.Change> = [],
  // The unit on the last line, and the one whose line had to be given a line break.
  last: Serial? = none,
  unended: Serial? = none,
}

fn Draft.add(edit self, line: Str, serial: Serial?) {
  edit previous = @lines[@lines.size - 1]
  if not previous.ends_with("\n") {
    previous.add(@layout.ending.text())
    @unended = @last
  }

  @lines.push(line)
  @last = serial
}

// Changes the last line's cells from the one set of values to the other.
fn Draft.revise(edit self, before: [Cell], after: [Cell]) {
  for position, cell in after {
    if cell == before[position] { continue }

    column = @layout.columns.find(cell.column) else panic("a sheet has every column")
    @changes.push(:set(@lines.size, column, cell.text))
  }
}

// Adds a row that the file lacks, which is either one that was removed or a new one.
fn Draft.add_missing(edit self, plan: Plan, id: Id, memory: Memory) {
  serial = plan.units[id].serial
  row = memory.removed.get(serial) else return @add(@layout.line(values(plan, id)), serial)
  @add(row.line_in(@layout), serial)
  @revise(row.values, values(plan, id))
}

// `was_last` is the unit that was last in the old text.
fn Draft.finish(self, edit memory: Memory, was_last: Serial?) -> Text {
  var text = @lines.join("")
  if @unended is not none { memory.unended = @unended }
  if @last is not none and @last == memory.unended and @last != was_last {
    text = Text(text.trim_suffix(@layout.ending.text()))
  }

  csv.with_changes(text, csv.Writer.for_programs(@layout.separator), @changes) catch _ {
    panic("each row has been read or written without a mistake")
  }
}
