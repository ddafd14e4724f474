// Edits, additions and renames, as they're typed.
import extra/term_ui as ui
import ./tree_view
import ./testing/desk { Desk, panel_text, small_desk_on }
import ./testing/keys { backspace, clear, down, escape, home, tab, up }
import ./testing/samples { northfield, one_lab }

test "an edit starts from the present figures, and changes several in one step" {
  var desk = small_desk_on("Pulsar Timing")
  expect panel_text(desk.press("e"))
    == "Edit Pulsar Timing weight 1 No figure has changed. request 25000 minimum none ceiling 11000 ╰ ╯ ↑↓ field enter confirm escape cancel"
  screen = desk.press("{clear}2{down.repeat(3)}{clear}")
  expect screen.contains("+8,120 Pulsar Timing -8,120 Dark Matter Map")
  expect screen.contains("Pulsar Timing 2 25,000 16,000 +3,120 19,120 +8,120")
  expect desk.app.outcome.plan == northfield()

  expect desk.press("\r").contains("Edited Pulsar Timing (weight 1 → 2, ceiling 11,000 → none)")
  expect desk.app.history.size == 1
  expect (desk.award("Pulsar Timing"), desk.award("Dark Matter Map")) == (19_120, 28_680)
  expect desk.press(up).contains("Dark Matter Map (project")
}

test "more credits have winners and no losers, and the panel says how the total rises" {
  var desk = Desk.new((80, 24))
  screen = desk.press("e{clear}200000")
  for text in [
    "The total awarded rises by 38,000.",
    "3 winners 0 losers",
    "+23,200 Dark Matter Map",
    "+11,800 Drone Swarms",
    "+3,000 Surgical Arm",
  ] {
    expect screen.contains(text)
  }

  expect desk.press("\r").contains("158,000 of 200,000 credits awarded · unsaved")
  _ = desk.press("u")
  expect desk.press(down).contains("120,000 of 120,000 credits awarded ↑")
  _ = desk.press("q")
  expect desk.session.has_quit()
}

test "one more credit can cost a project one, through rounding" {
  rows = "project,A,L,6,100,,,\nproject,B,L,6,100,,,\nproject,C,L,2,100,,,\n"
  var desk = Desk.on(one_lab(10, rows))
  expect ["A", "B", "C"].map(name => desk.award(name)) == [4, 4, 2]
  expect panel_text(desk.press("e{clear}11"))
    .contains("The total awarded rises by 1. 2 winners 1 loser +1 A -1 C +1 B ╰")
}

test "an edit that changes no figure is no step" {
  var desk = small_desk_on("Pulsar Timing")
  keys = each("e", "e{clear} 01 ", "e{down}{down}0", "e5{backspace}")
  expect desk.press("{keys}\r").contains("No figure was changed.")
  expect desk.app.history.is_empty() and desk.app.panel is :why
}

test "a figure that breaks a rule is refused with the reason, and can be corrected or canceled" {
  (name, field, wrong, reason) = each(
    (
      "Northfield University",
      0,
      "10999",
      "the guarantees come to 11,000, but the university has only 10,999",
    ),
    ("Pulsar Timing", 2, "12000", "the minimum is above the ceiling"),
    ("Science", 0, "0", `"weight" has to be from 1 to 1,000,000,000`),
    ("Whale Song", 1, "1.5", `"request" has to be a whole number, in digits alone`),
    ("Whale Song", 1, "quxw", `"request" has to be a whole number, in digits alone`),
    (
      "Whale Song",
      1,
      "9223372036854775807",
      "the requests add up to more than 9,223,372,036,854,775,807",
    ),
  )

  var desk = small_desk_on(name)
  screen = desk.press("e{down.repeat(field)}{clear}{wrong}\r")
  expect screen.contains("Refused: {reason}.") and panel_text(screen).contains(" {wrong} ")
  expect desk.app.outcome.plan == northfield() and not desk.session.has_quit()

  is_corrected = each(true, false)
  _ = desk.press(if is_corrected { "{clear}11000\r" } else { escape })
  expect desk.app.history.size == Int(is_corrected) and desk.selected_name() == name
  expect desk.app.has_unsaved() == is_corrected and desk.app.panel is not :preview(_)
}

test "credits that just cover the guarantees are accepted, and the losses aren't cut short" {
  var desk = Desk.new((80, 24))
  expect desk.press("e{clear}11000\r")
    .contains("Northfield University 172,000 11,000 11,000 -109,000")
  for unit in northfield().units.filter(each => each.role is :project(_)) {
    expect desk.award(unit.name) == match unit.name {
      "Surgical Arm" => 9_000
      "Oral Histories" => 2_000
      else => 0
    }
  }
}

test "a project is added to the selected project's lab, and its name's letters aren't commands" {
  var desk = small_desk_on(each("Oral Histories", "Digital Archives"))
  name = `Folk Songs, "quux"`
  preview = desk.press("a{name}{tab}1{down}10000")
  expect preview.contains("Add a project to Digital Archives") and not desk.session.has_quit()
  for text in [
    "└ {name} 1 10,000",
    "+8,000 Folk Songs,",
    "(new)",
    "-4,550 Dark Matter",
    "-250 Pulsar Timing",
  ] {
    expect preview.contains(text)
  }

  expect panel_text(desk.press("\r")).contains(
    "1 winner 3 losers +8,000 {name} (new) -4,550 Dark Matter Map -3,200 Drone Swarms -250 Pulsar Timing"
  )
  expect desk.app.selected() == 18 and desk.selected_name() == name
  expect desk.press("u").contains("Undid the addition of {name} to Digital Archives")
  expect desk.selected_name() == "Digital Archives" and desk.app.outcome.plan == northfield()
}

test "a project with a lab's name is given its kind in a heading, a question and a notice" {
  var desk = Desk.new((100, 24))
  desk.select("Materials")
  figures = "Materials (weight 1, request 4,000)"
  expect panel_text(desk.press("arobotics{tab}1{tab}4000\r")).starts_with(
    "Added robotics (project) to {figures} 1 winner 1 loser +4,000 robotics (new) -4,000 Drone Swarms ╰"
  )
  expect panel_text(desk.press("x")).starts_with("Withdraw robotics (project) from {figures}?")
  expect desk.press("{escape}u")
    .starts_with("Undid the addition of robotics (project) to {figures}.")
}

test "a project can be added only to a lab" {
  var desk = small_desk_on(each("Northfield University", "Science"))
  expect desk.press("a").contains("Select a lab, or one of its projects") and desk.app.panel is :why
}

test "a name that's taken or empty is refused, and can be corrected" {
  (name, reason) = each(
    ("whale song", `there's already a project called "Whale Song"`),
    ("  ", `"name" is empty`),
    ("a\u{202e}b", `"name" has a line break or a control character`),
  )

  var desk = small_desk_on("Materials")
  expect desk.press("a{name}{down}1{down}5\r").contains("Refused: {reason}.")
  expect desk.app.outcome.plan == northfield()
  expect desk.press("{up}{up}{clear} Glass \r")
    .contains("Added Glass to Materials (weight 1, request 5)")
}

test "Escape cancels an addition at any point, and no key is a command until then" {
  var desk = small_desk_on("Coral Genomes")
  before = desk.press("")
  _ = desk.press("aKelp{tab}1{tab}9000{tab.repeat(each(0..7))}{each("", "qumxeanlsw")}")
  expect desk.app.panel.form() is not none and not desk.session.has_quit()
  expect desk.press(escape) == before and desk.app.outcome.plan == northfield()
  expect desk.session.focused_name() == tree_view.name
}

test "a rename starts from the present name, is previewed, and leaves the unit where it was" {
  var desk = Desk.new()
  desk.select("Whale Song")
  expect panel_text(desk.press("r"))
    == "Rename Whale Song name Whale Song The name hasn't changed. ╰ ╯ enter confirm escape cancel"
  rows = """
    │ │ ├ Coral Genomes 1 4,000 10,000 -6,000 4,000
    │ │ └ Whale Acoustics 1 13,000 10,000 +3,000 13,000
    """
  expect desk.press("{backspace.repeat(4)}Acoustics").contains(rows)
  expect desk.app.outcome.plan == northfield()

  screen = desk.press("\r")
  expect screen.contains(rows) and screen.contains("· unsaved")
  expect ui.highlighted_text(desk.frame()).contains("Whale Acoustics")
  expect panel_text(screen)
    .starts_with("Renamed Whale Song to Whale Acoustics No project's award changes.")
  expect panel_text(desk.press("n")).contains("opened No project's award changes.")
  expect desk.press("{home}u").contains("Undid the rename of Whale Song to Whale Acoustics.")
  expect desk.selected_name() == "Whale Song" and not desk.app.has_unsaved()
}

test "a new name that's empty or taken is refused with the reason, and her typing stays" {
  (name, wrong, reason) = each(
    ("Whale Song", "", `"name" is empty`),
    ("Whale Song", "  ", `"name" is empty`),
    ("Whale Song", "a\u{202e}b", `"name" has a line break or a control character`),
    ("Whale Song", "coral genomes", `there's already a project called "Coral Genomes"`),
    ("Robotics", "materials", `there's already a lab called "Materials"`),
    ("Science", " HUMANITIES ", `there's already a faculty called "Humanities"`),
  )

  var desk = small_desk_on(name)
  before = desk.press("")
  expect desk.press("r{clear}{wrong}\r").contains("Refused: {reason}.")
  expect desk.app.panel.form()?.fields[0].text == wrong
  expect desk.press(escape) == before and not desk.app.has_unsaved()
  expect desk.press("r2\r").contains("Renamed {name} to {name}2")
}

test "any unit can take another case of its own name, or the name of a unit of another kind" {
  (was, now) = each(
    ("Whale Song", "WHALE SONG"),
    ("Whale Song", "Robotics"),
    ("Robotics", "Science"),
    ("Science", "Natural Sciences"),
    ("Northfield University", "Southfield"),
  )

  var desk = small_desk_on(was)
  unit = desk.app.selected()
  expect desk.press("r{clear}{now}\r").contains("Renamed {was} to {now}")
  expect desk.app.selected() == unit and desk.selected_name() == now
  expect desk.app.history.size == 1 and desk.app.has_unsaved()
}

test "leaving the name as it was is no step" {
  var desk = small_desk_on("Pulsar Timing")
  keys = each("r", "r ", "rs{backspace}")
  expect desk.press("{keys}\r").contains("The name wasn't changed.")
  expect desk.press("u").contains("There's no step to undo.")
  _ = desk.press("q")
  expect desk.session.has_quit()
}

test "a renamed lab keeps its projects, and is a destination under its new name" {
  var desk = Desk.new()
  desk.select("Robotics")
  expect desk.press("r{clear}Autonomous Systems\r").contains("""
    │ ├ Autonomous Systems 1 42,000 20,000 +7,200 27,200
    │ │ ├ Drone Swarms 3 30,000 11,000 +7,200 18,200
    │ │ └ Surgical Arm 1 12,000 9,000 9,000
    """)

  desk.select("Battery Search")
  screen = desk.press("m")
  expect panel_text(screen).contains("Autonomous Systems") and not screen.contains("Robotics")
  expect panel_text(desk.press("{down}{down}\r")).starts_with(
    "Moved Battery Search from Materials to Autonomous Systems 1 winner 1 loser +7,450 Drone Swarms -7,450 Battery Search"
  )
}

test "the end of a name that's wider than its field can be seen and corrected" {
  var desk = small_desk_on("Whale Song")
  name = "Long-Term Acoustic Monitoring of Baleen Whales in the North Atlantic"
  _ = desk.press("r{clear}{name}k\r")
  expect panel_text(desk.press("r")).contains("Atlantick The name hasn't changed.")
  _ = desk.press("{backspace}\r")
  expect desk.selected_name() == name
}

test "every form's fields start in the same column, and only a rename's keys leave out the arrows" {
  (name, key, field, keys) = each(
    ("Northfield University", "e", "│credits 120000", "↑↓ field enter confirm"),
    ("Science", "e", "│weight  3", "↑↓ field enter confirm"),
    ("Science", "r", "│name    Science", "enter confirm"),
    ("Materials", "a", "│ceiling none", "↑↓ field enter confirm"),
  )

  var desk = small_desk_on(name)
  expect desk.press(key).ends_with("╯\n{keys} escape cancel")
  expect desk.frame().text().contains(field)
}
