// Previewing, making and undoing steps from the screen. forms.tests has those that are typed.
import random
import extra/term_ui as ui
import ./effects { Change }
import ./growth { accounts_for }
import ./main { file, files, put_plan }
import ./plan_file
import ./saving
import ./unit { Unit }
import ./wording { signed }
import ./testing/changes_model { changes_by_name, changes_in }
import ./testing/desk { Desk, panel_text, pick_keys, small_desk_on }
import ./testing/keys { down, end, escape, try_arm, up }
import ./testing/plan_texts { header, one_lab_csv }
import ./testing/samples { Sketch, accounts_in, northfield, two_labs }

test "a preview shows the winners and losers, and Escape leaves everything as it was" {
  var desk = Desk.new()
  before = desk.press(down.repeat(11))
  screen = desk.press("m{down.repeat(3)}")
  expect screen.contains("Move Surgical Arm from Robotics to Digital Archives?")
  expect screen.contains("1 winner 3 losers")
  expect screen.contains("+5,800 Drone Swarms -4,550 Dark Matter Map")
  expect screen.contains("└ Humanities 1 24,000 20,000 20,000 +8,000")
  expect desk.press(escape) == before and desk.app.outcome.plan == northfield()
}

test "the last move can't take the place of a preview, whose rows are showing" {
  var desk = Desk.new()
  screen = desk.press("{try_arm}\rm")
  expect desk.press("l") == screen and desk.app.panel is :preview(_)
  desk.app.toggle_last_step()
  expect desk.press("") == screen
}

test "Enter makes the move that was previewed, and its effects can be shown again" {
  var desk = Desk.new()
  expect desk.press("{try_arm}\r").contains("Moved Surgical Arm from Robotics to Digital Archives")
  expect ui.highlighted_text(desk.frame()).contains("Surgical Arm")
  expect desk.press(down).contains("Medieval Scripts (project")
  expect desk.press("l").contains("+5,800 Drone Swarms")
  expect desk.press("l").contains("Medieval Scripts (project")
}

test "moves are undone one at a time" {
  var desk = Desk.new()
  _ = desk.press("{try_arm}\r")
  after_first = desk.app.outcome.plan
  expect desk.press("{up}m\r").contains("Moved Digital Archives from Humanities to Science")
  expect desk.press("u").contains("Undid the move of Digital Archives")
  expect desk.app.outcome.plan == after_first
  expect desk.press("uu").contains("There's no step to undo.")
  expect desk.app.outcome.plan == northfield()
  expect desk.press(down).contains("120,000 of 120,000 credits awarded")
}

test "a move that changes no award says so" {
  var desk = Desk.on(two_labs())
  screen = desk.press("{down.repeat(3)}m")
  expect screen.contains("No project's award changes.")
    and screen.contains("5 of 9 credits awarded")
}

// Checks the tree's figures and the top of the two lists against these outcomes.
fn expect_shows_move(screen: Str, before: Outcome, after: Outcome) {
  lines = screen.lines()
  var winners = List<Change>(), losers = List<Change>()
  for position, account in accounts_in(after.university) {
    (id, node) = (account.node.id, account.node)
    change = Change {
      name: after.name(id),
      was: id,
      now: id,
      before: before.award(id),
      after: account.award,
    }

    var cells: List<Text> = [after.name(id)]
    if id != after.plan.university { cells.push(node.weight.with_commas()) }
    cells.extend([node.requested.with_commas(), account.share.with_commas()])
    if account.award != account.share { cells.push(signed(account.award - account.share)) }
    cells.push(account.award.with_commas())
    if change.gain() != 0 { cells.push(signed(change.gain())) }
    expect lines[position + 2].words().filter(word => word.bytes.is_ascii()).join(" ")
      == cells.join(" ")

    if node.role is :project(_) and change.gain() > 0 { winners.push(change) }
    if node.role is :project(_) and change.gain() < 0 { losers.push(change) }
  }

  if winners.is_empty() {
    expect screen.contains("No project's award changes.")
  } else {
    heading = "{winners.size.with_noun("winner")} {losers.size.with_noun("loser")}"
    top = (lines.find_where(line => line.contains(heading)) else panic("the lists have headings"))
      + 1
    for list in [winners, losers] {
      for position, change in list
          .sorted_by(each => (-each.gain().abs(), each.now else 0))
          .first_items(6) {
        expect lines[top + position].contains("{signed(change.gain())} {change.name} ")
      }
    }
  }
}

test "in any plan, the screen shows a move's real figures, in its preview and once it's made" (
  sketch: Sketch,
  row: u8,
  destination: u8,
) {
  before = Outcome.new(sketch.plan())
  var desk = Desk.on(before.plan, (220, 52))
  _ = desk.frame()
  desk.app.select_row(row % desk.app.rows.size)
  unit = desk.app.selected()
  destinations = before.plan.destinations(unit)
  if destinations.is_empty() { return }

  position = destination % destinations.size
  after = Outcome.new(before.plan.moved(unit, destinations[position]))
  expect_shows_move(desk.press("m{down.repeat(position)}"), before, after)
  expect_shows_move(desk.press("\r"), before, after)
}

test "a withdrawal is previewed, and then canceled, or made and undone" {
  var desk = small_desk_on("Battery Search")
  before = desk.press("")
  preview = desk.press("x")
  expect preview.contains("Withdraw Battery Search from Materials (weight 1, request 16,000)?")
  expect panel_text(preview).contains(
    "3 winners 1 loser +11,800 Drone Swarms -16,000 Battery Search (withdrawn) +3,000 Surgical Arm +1,200 Dark Matter Map"
  )
  expect preview.contains("└ Materials 1 0 20,000 -20,000 0 -16,000")
    and not preview.contains("The total")
  expect desk.press(escape) == before and desk.app.outcome.plan == northfield()

  expect desk.press("x\r").contains("Withdrew Battery Search")
    and desk.selected_name() == "Materials"
  expect desk.press("").contains("· unsaved")
  expect desk.press("u").contains("Undid the withdrawal of Battery Search")
  expect desk.selected_name() == "Battery Search" and not desk.app.has_unsaved()
}

test "only a project can be withdrawn" {
  var desk = small_desk_on(each("Northfield University", "Science", "Materials"))
  expect desk.press("x").contains("Select a project to withdraw.") and desk.app.panel is :why
}

test "withdrawing the only project has no winners, and the total falls" {
  with_project_first = one_lab_csv(9).replace(header, "{header}project,P,L,1,5,,,\n")
  var desk = Desk.on(plan_file.parse(with_project_first), (80, 24))
  expect panel_text(desk.press("{end}x"))
    .contains("The total awarded falls by 5. 0 winners 1 loser -5 P (withdrawn)")
  expect desk.press("\r").contains("0 of 9 credits awarded") and desk.selected_name() == "L"
}

test "after any keys and clicks, the plan is the first one with the history's steps" (
  choices: List<u8>,
) {
  var desk = Desk.new()
  _ = desk.press("{try_arm}\r")
  for choice in choices.first_items(40) {
    events = desk.session.active_events()
    desk.session.send_event(events[choice % events.size])
    _ = desk.frame()

    var units = copy northfield().units, credits = northfield().credits
    for step in desk.app.history {
      match step.action {
        :move(unit, to) => units[unit].parent = to
        :set_credits(figure) => credits = figure
        :set_figures(unit, weight, role) => units[unit] = Unit { ..units[unit], weight, role }
        :rename(unit, name) => units[unit].name = name
        :add(_, project) => units.push(project)
        :withdraw(unit) => _ = units.remove(unit)  // In this plan, no parent comes after a project.
      }
    }

    expect desk.app.outcome.plan.units == units and desk.app.outcome.plan.credits == credits
  }
}

test "after any keys, what's shown is real, and what's written opens with the awards that were seen" (
  sketch: Sketch,
) with main {
  put_plan(sketch.csv())
  var desk = Desk.on(sketch.plan(), (80, 24)), rng = random.new(sketch.seed)

  // The plan before each step, and the present one.
  var plans: List<Plan> = [sketch.plan()]
  for _ in 0..30 {
    keys = pick_keys(edit rng)
    _ = desk.press(keys)
    if rng.below(2) == 0 {
      _ = desk.press(if rng.below(4) == 0 { escape } else { "\r" })
    }

    app = desk.app
    plans.truncate(app.history.size + 1)
    if plans.size == app.history.size { plans.push(app.outcome.plan) }
    expect app.outcome.value == Outcome.new(plans[app.history.size])

    if app.shown_effect() is some(effect) {
      compared: List<Plan> = match app.panel {
        :net(_) => plans
        :preview(_) => [app.outcome.plan, app.shown_outcome().plan]
        else => copy plans.last_items(2)
      }

      expect changes_in(effect) == changes_by_name(compared)
    }

    if keys == "w" and app.panel is not :preview(_) {
      saving.carry_out(:plan, files(), edit desk.app)
      expect not desk.app.has_unsaved()
      expect accounts_for(plan_file.parse(file("plan.csv"))) == desk.app.outcome.university
    }
  }
}
