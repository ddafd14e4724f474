import random
import ./effects { Change }
import ./main { file, files, put_plan }
import ./outcome { Outcome }
import ./plan { Plan, Unit }
import ./plan_file
import ./statement
import ./wording { signed }
import ./testing/changes_model { changes_by_name, changes_in }
import ./testing/desk { Desk, panel_text, pick_keys, screen_after, small_desk_on }
import ./testing/keys { backspace, clear, down, end, escape, home, tab, try_arm, up }
import ./testing/plan_texts { header, one_lab_csv, three_with_notes }
import ./testing/samples { Sketch, accounts_in, northfield, one_lab, two_labs }

test "a preview shows the winners and losers, and Escape leaves everything as it was" {
  var desk = Desk.new()
  before = desk.press(down.repeat(11))
  screen = desk.press("m{down.repeat(3)}")
  expect screen.contains("Move Surgical Arm from Robotics to Digital Archives?")
  expect screen.contains("1 winner 3 losers")
  expect screen.contains("+5,800 Drone Swarms -4,550 Dark Matter Map")
  expect screen.contains("└ Humanities 1 24,000 20,000 20,000 +8,000")
  expect desk.press(escape) == before and desk.app.outcome.plan == northfield()
}

test "the last move can't take the place of a preview, whose rows are showing" {
  var desk = Desk.new()
  screen = desk.press("{try_arm}\rm")
  expect desk.press("l") == screen and desk.app.panel is :preview(_)
  desk.app.toggle_last_step()
  expect desk.press("") == screen
}

test "Enter makes the move that was previewed, and its effects can be shown again" {
  var desk = Desk.new()
  expect desk.press("{try_arm}\r").contains("Moved Surgical Arm from Robotics to Digital Archives")
  expect ui.highlighted_text(desk.frame()).contains("Surgical Arm")
  expect desk.press(down).contains("Medieval Scripts (project")
  expect desk.press("l").contains("+5,800 Drone Swarms")
  expect desk.press("l").contains("Medieval Scripts (project")
}

test "moves are undone one at a time" {
  var desk = Desk.new()
  _ = desk.press("{try_arm}\r")
  after_first = desk.app.outcome.plan
  expect desk.press("{up}m\r").contains("Moved Digital Archives from Humanities to Science")
  expect desk.press("u").contains("Undid the move of Digital Archives")
  expect desk.app.outcome.plan == after_first
  expect desk.press("uu").contains("There's no step to undo.")
  expect desk.app.outcome.plan == northfield()
  expect desk.press(down).contains("120,000 of 120,000 credits awarded")
}

test "a key that can't be acted on says why" {
  expect screen_after(each("m", "{down}m")).contains("Select a project or a lab to move.")
  expect screen_after("l").contains("Nothing has been changed yet.")

  var desk = Desk.on(one_lab(9))
  expect desk.press("{down}{down}m").contains("There's nowhere else for it to go.")
}

test "after any keys and clicks, the plan is the first one with the history's steps" (
  choices: List<u8>,
) {
  var desk = Desk.new()
  _ = desk.press("{try_arm}\r")
  for choice in choices.first_items(40) {
    events = desk.session.active_events()
    desk.session.send_event(events[choice % events.size])
    _ = desk.frame()

    var units = copy northfield().units, credits = northfield().credits
    for step in desk.app.history {
      match step.action {
        :move(unit, to) => units[unit].parent = to
        :set_credits(figure) => credits = figure
        :set_figures(unit, weight, role) => units[unit] = Unit { ..units[unit], weight, role }
        :rename(unit, name) => units[unit].name = name
        :add(_, project) => units.push(project)
        :withdraw(unit) => _ = units.remove(unit)  // In this plan, no parent comes after a project.
      }
    }

    expect desk.app.outcome.plan.units == units and desk.app.outcome.plan.credits == credits
  }
}

test "a move that changes no award says so" {
  var desk = Desk.on(two_labs())
  screen = desk.press("{down.repeat(3)}m")
  expect screen.contains("No project's award changes.")
    and screen.contains("5 of 9 credits awarded")
}

// Checks the tree's figures and the top of the two lists against these outcomes.
fn expect_shows_move(screen: Str, before: Outcome, after: Outcome) {
  lines = screen.lines()
  var winners = List<Change>(), losers = List<Change>()
  for position, account in accounts_in(after.university) {
    (id, node) = (account.node.id, account.node)
    change = Change {
      name: after.name(id),
      was: id,
      now: id,
      before: before.award(id),
      after: account.award,
    }

    var cells: List<Text> = [after.name(id)]
    if id != after.plan.university { cells.push(node.weight.with_commas()) }
    cells.extend([node.requested.with_commas(), account.share.with_commas()])
    if account.award != account.share { cells.push(signed(account.award - account.share)) }
    cells.push(account.award.with_commas())
    if change.gain() != 0 { cells.push(signed(change.gain())) }
    expect lines[position + 2].words().filter(word => word.bytes.is_ascii()).join(" ")
      == cells.join(" ")

    if node.role is :project(_) and change.gain() > 0 { winners.push(change) }
    if node.role is :project(_) and change.gain() < 0 { losers.push(change) }
  }

  if winners.is_empty() {
    expect screen.contains("No project's award changes.")
  } else {
    heading = "{winners.size.with_noun("winner")} {losers.size.with_noun("loser")}"
    top = (lines.find_where(line => line.contains(heading)) else panic("the lists have headings"))
      + 1
    for list in [winners, losers] {
      for position, change in list
          .sorted_by(each => (-each.gain().abs(), each.now else 0))
          .first_items(6) {
        expect lines[top + position].contains("{signed(change.gain())} {change.name} ")
      }
    }
  }
}

test "in any plan, the screen shows a move's real figures, in its preview and once it's made" (
  sketch: Sketch,
  row: u8,
  destination: u8,
) {
  before = Outcome.new(sketch.plan())
  var desk = Desk.on(before.plan, (220, 52))
  _ = desk.frame()
  desk.app.select_row(row % desk.app.rows.size)
  unit = desk.app.selected()
  destinations = before.plan.destinations(unit)
  if destinations.is_empty() { return }

  position = destination % destinations.size
  after = Outcome.new(before.plan.moved(unit, destinations[position]))
  expect_shows_move(desk.press("m{down.repeat(position)}"), before, after)
  expect_shows_move(desk.press("\r"), before, after)
}

test "a withdrawal is previewed, and then canceled, or made and undone" {
  var desk = small_desk_on("Battery Search")
  before = desk.press("")
  preview = desk.press("x")
  expect preview.contains("Withdraw Battery Search from Materials (weight 1, request 16,000)?")
  expect panel_text(preview).contains(
    "3 winners 1 loser +11,800 Drone Swarms -16,000 Battery Search (withdrawn) +3,000 Surgical Arm +1,200 Dark Matter Map"
  )
  expect preview.contains("└ Materials 1 0 20,000 -20,000 0 -16,000")
    and not preview.contains("The total")
  expect desk.press(escape) == before and desk.app.outcome.plan == northfield()

  expect desk.press("x\r").contains("Withdrew Battery Search")
    and desk.selected_name() == "Materials"
  expect desk.press("").contains("· unsaved")
  expect desk.press("u").contains("Undid the withdrawal of Battery Search")
  expect desk.selected_name() == "Battery Search" and not desk.app.has_unsaved()
}

test "only a project can be withdrawn" {
  var desk = small_desk_on(each("Northfield University", "Science", "Materials"))
  expect desk.press("x").contains("Select a project to withdraw.") and desk.app.panel is :why
}

test "withdrawing the only project has no winners, and the total falls" {
  with_project_first = one_lab_csv(9).replace(header, "{header}project,P,L,1,5,,,\n")
  var desk = Desk.on(plan_file.parse(with_project_first), (80, 24))
  expect panel_text(desk.press("{end}x"))
    .contains("The total awarded falls by 5. 0 winners 1 loser -5 P (withdrawn)")
  expect desk.press("\r").contains("0 of 9 credits awarded") and desk.selected_name() == "L"
}

test "an edit starts from the present figures, and changes several in one step" {
  var desk = small_desk_on("Pulsar Timing")
  expect panel_text(desk.press("e"))
    == "Edit Pulsar Timing weight 1 No figure has changed. request 25000 minimum none ceiling 11000 ╰ ╯ ↑↓ field enter confirm escape cancel"
  screen = desk.press("{clear}2{down.repeat(3)}{clear}")
  expect screen.contains("+8,120 Pulsar Timing -8,120 Dark Matter Map")
  expect screen.contains("Pulsar Timing 2 25,000 16,000 +3,120 19,120 +8,120")
  expect desk.app.outcome.plan == northfield()

  expect desk.press("\r").contains("Edited Pulsar Timing (weight 1 → 2, ceiling 11,000 → none)")
  expect desk.app.history.size == 1
  expect (desk.award("Pulsar Timing"), desk.award("Dark Matter Map")) == (19_120, 28_680)
  expect desk.press(up).contains("Dark Matter Map (project")
}

test "more credits have winners and no losers, and the panel says how the total rises" {
  var desk = Desk.new((80, 24))
  screen = desk.press("e{clear}200000")
  for text in [
    "The total awarded rises by 38,000.",
    "3 winners 0 losers",
    "+23,200 Dark Matter Map",
    "+11,800 Drone Swarms",
    "+3,000 Surgical Arm",
  ] {
    expect screen.contains(text)
  }

  expect desk.press("\r").contains("158,000 of 200,000 credits awarded · unsaved")
  _ = desk.press("u")
  expect desk.press(down).contains("120,000 of 120,000 credits awarded ↑")
  _ = desk.press("q")
  expect desk.session.has_quit()
}

test "an edit that changes no figure is no step" {
  var desk = small_desk_on("Pulsar Timing")
  keys = each("e", "e{clear} 01 ", "e{down}{down}0", "e5{backspace}")
  expect desk.press("{keys}\r").contains("No figure was changed.")
  expect desk.app.history.is_empty() and desk.app.panel is :why
}

test "a figure that breaks a rule is refused with the reason, and can be corrected or canceled" {
  (name, field, wrong, reason) = each(
    (
      "Northfield University",
      0,
      "10999",
      "the guarantees come to 11,000, but the university has only 10,999",
    ),
    ("Pulsar Timing", 2, "12000", "the minimum is above the ceiling"),
    ("Science", 0, "0", `"weight" has to be from 1 to 1,000,000,000`),
    ("Whale Song", 1, "1.5", `"request" has to be a whole number, in digits alone`),
    ("Whale Song", 1, "quxw", `"request" has to be a whole number, in digits alone`),
    (
      "Whale Song",
      1,
      "9223372036854775807",
      "the requests add up to more than 9,223,372,036,854,775,807",
    ),
  )

  var desk = small_desk_on(name)
  screen = desk.press("e{down.repeat(field)}{clear}{wrong}\r")
  expect screen.contains("Refused: {reason}.") and panel_text(screen).contains(" {wrong} ")
  expect desk.app.outcome.plan == northfield() and not desk.session.has_quit()

  is_corrected = each(true, false)
  _ = desk.press(if is_corrected { "{clear}11000\r" } else { escape })
  expect desk.app.history.size == Int(is_corrected) and desk.selected_name() == name
  expect desk.app.has_unsaved() == is_corrected and desk.app.panel is not :preview(_)
}

test "credits that just cover the guarantees are accepted, and the losses aren't cut short" {
  var desk = Desk.new((80, 24))
  expect desk.press("e{clear}11000\r")
    .contains("Northfield University 172,000 11,000 11,000 -109,000")
  for unit in northfield().units.filter(each => each.role is :project(_)) {
    expect desk.award(unit.name) == match unit.name {
      "Surgical Arm" => 9_000
      "Oral Histories" => 2_000
      else => 0
    }
  }
}

test "a project is added to the selected project's lab, and its name's letters aren't commands" {
  var desk = small_desk_on(each("Oral Histories", "Digital Archives"))
  name = `Folk Songs, "quux"`
  preview = desk.press("a{name}{tab}1{down}10000")
  expect preview.contains("Add a project to Digital Archives") and not desk.session.has_quit()
  for text in [
    "└ {name} 1 10,000",
    "+8,000 Folk Songs,",
    "(new)",
    "-4,550 Dark Matter",
    "-250 Pulsar Timing",
  ] {
    expect preview.contains(text)
  }

  expect panel_text(desk.press("\r")).contains(
    "1 winner 3 losers +8,000 {name} (new) -4,550 Dark Matter Map -3,200 Drone Swarms -250 Pulsar Timing"
  )
  expect desk.app.selected() == 18 and desk.selected_name() == name
  expect desk.press("u").contains("Undid the addition of {name} to Digital Archives")
  expect desk.selected_name() == "Digital Archives" and desk.app.outcome.plan == northfield()
}

test "a project can be added only to a lab" {
  var desk = small_desk_on(each("Northfield University", "Science"))
  expect desk.press("a").contains("Select a lab, or one of its projects") and desk.app.panel is :why
}

test "a name that's taken or empty is refused, and can be corrected" {
  (name, reason) = each(
    ("whale song", `there's already a project called "Whale Song"`),
    ("  ", `"name" is empty`),
    ("a\u{202e}b", `"name" has a line break or a control character`),
  )

  var desk = small_desk_on("Materials")
  expect desk.press("a{name}{down}1{down}5\r").contains("Refused: {reason}.")
  expect desk.app.outcome.plan == northfield()
  expect desk.press("{up}{up}{clear} Glass \r")
    .contains("Added Glass to Materials (weight 1, request 5)")
}

test "Escape cancels an addition at any point, and no key is a command until then" {
  var desk = small_desk_on("Coral Genomes")
  before = desk.press("")
  _ = desk.press("aKelp{tab}1{tab}9000{tab.repeat(each(0..7))}{each("", "qumxeanlsw")}")
  expect desk.app.panel.form() is not none and not desk.session.has_quit()
  expect desk.press(escape) == before and desk.app.outcome.plan == northfield()
  expect desk.session.focused_name() == tree_view.name
}

test "n shows what several steps come to, in the panel and the tree, and l shows the last" {
  var desk = small_desk_on("Digital Archives")
  _ = desk.press("aFolk Songs{tab}1{tab}10000\r")
  desk.select("Humanities")
  _ = desk.press("e{clear}2\r{down}")
  expect panel_text(desk.press("l"))
    .contains("+2,000 Folk Songs -900 Dark Matter Map -800 Drone Swarms -300 Pulsar Timing")

  for keys in ["n", end] {
    expect panel_text(desk.press(keys)).contains(
      "+10,000 Folk Songs (new) -5,450 Dark Matter Map -4,000 Drone Swarms -550 Pulsar Timing"
    )
  }

  expect desk.press("").contains(" 10,000 +10,000")
  hidden = desk.press("n")
  expect hidden.contains("Folk Songs (project") and hidden.contains(" 10,000 +2,000")
  _ = desk.press("x\r")
  expect desk.press("n").contains("No project's award changes.")
}

test "a project that's withdrawn and added again is the same one in the net effect" {
  var desk = Desk.on(plan_file.parse(three_with_notes), (80, 24))
  _ = desk.press("{down.repeat(3)}x\raA{tab}1{tab}10\r")
  expect ["A", "B", "C"].map(name => desk.award(name)) == [3, 4, 3]
  expect panel_text(desk.press("n")).contains("1 winner 1 loser +1 B -1 A ╰")
}

test "the net effect isn't left on the screen once it's out of date" {
  var desk = small_desk_on("Battery Search")
  expect desk.press("n").contains("No project's award changes.")
  expect desk.press("x\r").contains("Withdrew") and desk.press("n").contains("Net effect")
  expect not desk.press("u").contains("Net effect") and desk.app.shown_effect() is none
}

test "a rename starts from the present name, is previewed, and leaves the unit where it was" {
  var desk = Desk.new()
  desk.select("Whale Song")
  expect panel_text(desk.press("r"))
    == "Rename Whale Song name Whale Song The name hasn't changed. ╰ ╯ enter confirm escape cancel"
  rows = """
    │ │ ├ Coral Genomes 1 4,000 10,000 -6,000 4,000
    │ │ └ Whale Acoustics 1 13,000 10,000 +3,000 13,000
    """
  expect desk.press("{backspace.repeat(4)}Acoustics").contains(rows)
  expect desk.app.outcome.plan == northfield()

  screen = desk.press("\r")
  expect screen.contains(rows) and screen.contains("· unsaved")
  expect ui.highlighted_text(desk.frame()).contains("Whale Acoustics")
  expect panel_text(screen)
    .starts_with("Renamed Whale Song to Whale Acoustics No project's award changes.")
  expect panel_text(desk.press("n")).contains("opened No project's award changes.")
  expect desk.press("{home}u").contains("Undid the rename of Whale Song to Whale Acoustics.")
  expect desk.selected_name() == "Whale Song" and not desk.app.has_unsaved()
}

test "a new name that's empty or taken is refused with the reason, and her typing stays" {
  (name, wrong, reason) = each(
    ("Whale Song", "", `"name" is empty`),
    ("Whale Song", "  ", `"name" is empty`),
    ("Whale Song", "a\u{202e}b", `"name" has a line break or a control character`),
    ("Whale Song", "coral genomes", `there's already a project called "Coral Genomes"`),
    ("Robotics", "materials", `there's already a lab called "Materials"`),
    ("Science", " HUMANITIES ", `there's already a faculty called "Humanities"`),
  )

  var desk = small_desk_on(name)
  before = desk.press("")
  expect desk.press("r{clear}{wrong}\r").contains("Refused: {reason}.")
  expect desk.app.panel.form()?.fields[0].text == wrong
  expect desk.press(escape) == before and not desk.app.has_unsaved()
  expect desk.press("r2\r").contains("Renamed {name} to {name}2")
}

test "any unit can take another case of its own name, or the name of a unit of another kind" {
  (was, now) = each(
    ("Whale Song", "WHALE SONG"),
    ("Whale Song", "Robotics"),
    ("Robotics", "Science"),
    ("Science", "Natural Sciences"),
    ("Northfield University", "Southfield"),
  )

  var desk = small_desk_on(was)
  unit = desk.app.selected()
  expect desk.press("r{clear}{now}\r").contains("Renamed {was} to {now}")
  expect desk.app.selected() == unit and desk.selected_name() == now
  expect desk.app.history.size == 1 and desk.app.has_unsaved()
}

test "leaving the name as it was is no step" {
  var desk = small_desk_on("Pulsar Timing")
  keys = each("r", "r ", "rs{backspace}")
  expect desk.press("{keys}\r").contains("The name wasn't changed.")
  expect desk.press("u").contains("There's no step to undo.")
  _ = desk.press("q")
  expect desk.session.has_quit()
}

test "a renamed lab keeps its projects, and is a destination under its new name" {
  var desk = Desk.new()
  desk.select("Robotics")
  expect desk.press("r{clear}Autonomous Systems\r").contains("""
    │ ├ Autonomous Systems 1 42,000 20,000 +7,200 27,200
    │ │ ├ Drone Swarms 3 30,000 11,000 +7,200 18,200
    │ │ └ Surgical Arm 1 12,000 9,000 9,000
    """)

  desk.select("Battery Search")
  screen = desk.press("m")
  expect panel_text(screen).contains("Autonomous Systems") and not screen.contains("Robotics")
  expect panel_text(desk.press("{down}{down}\r")).starts_with(
    "Moved Battery Search from Materials to Autonomous Systems 1 winner 1 loser +7,450 Drone Swarms -7,450 Battery Search"
  )
}

test "the end of a name that's wider than its field can be seen and corrected" {
  var desk = small_desk_on("Whale Song")
  name = "Long-Term Acoustic Monitoring of Baleen Whales in the North Atlantic"
  _ = desk.press("r{clear}{name}k\r")
  expect panel_text(desk.press("r")).contains("Atlantick The name hasn't changed.")
  _ = desk.press("{backspace}\r")
  expect desk.selected_name() == name
}

// The net effect on the screen, and in the statement, each as one line.
fn Desk.net_effects(edit self) -> (Text, Text) {
  shown =
    panel_text(@press("n")).trim_prefix("Net effect since the plan was opened ").cut_text(" ╰")
  text = statement.write(@app.opened, @app.outcome, @app.history)
  (_, some(written)) = text.cut_text("as it was opened\n") else panic("it has a net effect")
  (shown.0, written.words().list().join(" "))
}

test "a new project that borrows a withdrawn one's name for a while doesn't become that one" {
  var desk = Desk.new((100, 24))
  desk.select("Whale Song")
  _ = desk.press("x\raKelp{tab}1{tab}2000\rr{clear}Whale Song\rr{clear}Kelp\r")
  expect desk.net_effects()
    == (
      "2 winners 1 loser +11,000 Dark Matter Map -13,000 Whale Song (withdrawn) +2,000 Kelp (new)",
      "Dark Matter Map +11,000 36,800 → 47,800 Kelp (new) +2,000 0 → 2,000 Whale Song (withdrawn) -13,000 13,000 → 0",
    )

  _ = desk.press("aWhale Song{tab}1{tab}13000\r")
  expect desk.net_effects()
    == (
      "1 winner 1 loser +2,000 Kelp (new) -2,000 Dark Matter Map",
      "Kelp (new) +2,000 0 → 2,000 Dark Matter Map -2,000 36,800 → 34,800",
    )
}

test "a withdrawn project comes back under its last name, though another has borrowed it since" {
  var desk = small_desk_on("Whale Song")
  _ = desk.press("r{clear}Reef\rx\r")
  _ = desk.press("r{clear}Reef\rr{clear}Coral Genomes\raReef{tab}1{tab}13000\r")
  expect desk.app.history.size == 5
  expect desk.net_effects() == ("No project's award changes.", "No project's award changed.")
}

test "every key is listed at 80 by 24" {
  screen = screen_after("", (80, 24))
  for help in [
    "m move", "e edit", "r rename", "a add", "x withdraw", "u undo", "l last", "n net effect",
    "s save statement", "w write plan", "q quit",
  ] {
    expect screen.contains(help)
  }
}

test "after any keys, what's shown is real, and what's written opens with the awards that were seen" (
  sketch: Sketch,
) with main {
  put_plan(sketch.csv())
  var desk = Desk.on(sketch.plan(), (80, 24)), rng = random.new(sketch.seed)

  // The plan before each step, and the present one.
  var plans: List<Plan> = [sketch.plan()]
  for _ in 0..30 {
    keys = pick_keys(edit rng)
    _ = desk.press(keys)
    if rng.below(2) == 0 {
      _ = desk.press(if rng.below(4) == 0 { escape } else { "\r" })
    }

    app = desk.app
    plans.truncate(app.history.size + 1)
    if plans.size == app.history.size { plans.push(app.outcome.plan) }
    expect app.outcome.value == Outcome.new(plans[app.history.size])

    if app.shown_effect() is some(effect) {
      compared: List<Plan> = match app.panel {
        :net(_) => plans
        :preview(_) => [app.outcome.plan, app.shown_outcome().plan]
        else => copy plans.last_items(2)
      }

      expect changes_in(effect) == changes_by_name(compared)
    }

    if keys == "w" and app.panel is not :preview(_) {
      saving.carry_out(:plan, files(), edit desk.app)
      expect not desk.app.has_unsaved()
      expect plan_file.parse(file("plan.csv")).accounts() == desk.app.outcome.university
    }
  }
}

test "during a preview, the top line has the totals of the tree that's on the screen" {
  var desk = Desk.new((80, 24))
  expect desk.press("e{clear}200000").starts_with("158,000 of 200,000 credits awarded · preview")

  // This is refused, so the tree is the present plan's.
  screen = desk.press("{clear}5")
  expect screen.starts_with("120,000 of 120,000 credits awarded · preview")
  expect screen.contains("Northfield University 172,000 120,000 120,000")
  expect desk.press("{clear}200000{escape}").starts_with("120,000 of 120,000 credits awarded ↑")
}

test "after any keys, the top line agrees with the university's row of the tree" (sketch: Sketch) {
  var desk = Desk.on(sketch.plan(), (220, 70)), rng = random.new(sketch.seed)
  for _ in 0..12 {
    lines = desk.press(pick_keys(edit rng)).lines().map(line => Text(line))
    if desk.app.notice is not none { continue }

    // After the name come the request, the share, any flow and the award.
    figures = lines[2].words().list()[1..].map(word => Text(word))
    award = if figures[2].starts_with("-") { figures[3] } else { figures[2] }
    expect lines[0].starts_with("{award} of {figures[1]} credit")
  }
}
