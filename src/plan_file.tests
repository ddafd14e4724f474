import ./growth { accounts_for }
import ./tree { Needs }
import ./testing/plan_texts { header, northfield_csv, one_lab_csv }
import ./testing/samples { id_of, northfield }

fn problem(text: Str) -> Text {
  _ = parse(text) catch e { return e.message }
  "none"
}

// The problem with a fifth row, after the header, a university, a faculty and a lab.
fn problem_with(row: Str) -> Text { problem(one_lab_csv(100, "{row}\n")) }

test "the example is read" {
  plan = northfield()
  expect plan.credits == 120_000 and plan.units.size == 18
  expect plan.units[id_of(plan, "Surgical Arm")] == Unit {
    serial: 14,
    name: "Surgical Arm",
    role: :project(Needs { request: 12_000, minimum: 9_000 }),
    weight: 1,
    parent: id_of(plan, "Robotics"),
  }
}

test "a spreadsheet's habits are accepted" {
  plan = parse(
    "\u{feff}Name;Kind;Parent;Weight;Request;Minimum;Ceiling;Credits;Contact\r\n"
      + "Maps, old; Project ;éCOLE;2;50;;0;;Ann\r\n;;;;;;;;\r\n"
      + "École;lab;École;1;;;;;\r\nÉcole;faculty;U;1;;;;;\r\nU;university;;;;;;9;\r\n"
  )
  expect plan.units.map(unit => unit.parent) == [1, 2, 3, none]
  expect plan.units[0].name == "Maps, old"
  expect plan.units[0].role == :project(Needs { request: 50, ceiling: 0 })
}

test "a bad cell is refused, with its row" {
  expect problem_with("team,P,L,1,5,,,")
    == `row 5: "kind" has to be university, faculty, lab or project`
  expect problem_with("project, ,L,1,5,,,") == `row 5: "name" is empty`
  expect problem_with("project,\"P\nQ\",L,1,5,,,")
    == `row 5: "name" has a line break or a control character`
  expect problem_with("project,P,L,1,,,,") == `row 5: "request" is empty`
  expect problem_with("project,P,L,1,{each("-5", "1.5", `"1,500"`)},,,")
    == `row 5: "request" has to be a whole number, in digits alone`
  expect problem_with("project,P,L,1,9223372036854775808,,,") == `row 5: "request" is too large`
  expect problem_with("project,P,L,{each(0, 1_000_000_001)},5,,,")
    == `row 5: "weight" has to be from 1 to 1,000,000,000`
  expect problem_with("project,P,L,1,5,4,3,") == "row 5: the minimum is above the ceiling"
  expect problem_with("project,P,L,1,5,3,3,") == "none"
  expect problem_with("lab,M,F,1,,,50,") == `row 5: leave "ceiling" empty for a lab`
}

test "a plan that isn't one tree is refused" {
  expect problem_with("project,P,F,1,5,,,") == `row 5: there's no lab called "F"`
  expect problem_with("lab,l,F,1,,,,") == `row 5: row 4 already has a lab called "l"`
  expect problem_with("university,V,,,,,,5") == "row 5: there's already a university"
  expect problem(header) == "there's no row for the university"
}

test "guarantees that can't be met are refused" {
  expect problem_with("project,P,L,1,5000,1001,,")
    == "the guarantees come to 1,001, but the university has only 100"
}

test "requests that add up to too much are refused" {
  expect problem_with("project,P,L,1,{Int.max_value()},,,\nproject,Q,L,1,1,,,")
    == "the requests add up to more than 9,223,372,036,854,775,807"
}

test "a missing column or a short row is refused" {
  expect problem(one_lab_csv(100).replace("ceiling", "cieling"))
    == `the first row has no column called "ceiling"`
  expect problem("") == `the first row has no column called "kind"`
  expect problem_with("project,P").contains("line 5")
}

test "a damaged file is refused or allocated, and never panics" (edits: List<(u16, u8)>) {
  var bytes = copy northfield_csv.bytes
  for (at, choice) in edits.first_items(4) {
    bytes[at % bytes.size] = ",\n\"09 aF".bytes[choice % 8]
  }

  plan = parse(bytes.utf8_lossy()) catch _ { return }
  expect accounts_for(plan).award <= plan.credits
}

test "a sheet holds no plan but its own" {
  expect read(northfield_csv).holds(northfield())
  (from, to) = each(
    ("13000", "14000"),
    ("120000", "130000"),
    ("Whale", "whale"),
    ("Song,Marine Biology", "Song,Robotics"),
    ("project,Battery Search,Materials,1,16000,,,\n", ""),
  )
  expect not read(northfield_csv.replace(from, to)).holds(northfield())
}

test "empty columns at the end of a spreadsheet's rows are ignored" {
  expect parse(northfield_csv.replace("\n", ",,\n")) == northfield()
}
