// What can still be seen and reached on a screen with few rows.
import random
import extra/term_ui as ui
import ./panels
import ./wording { signed }
import ./testing/desk { Desk, panel_text, screen_after }
import ./testing/keys { clear, down, escape, home, tab, try_arm }
import ./testing/samples { Sketch }

test "a screen of any size can be drawn" (columns: u8, rows: u8) {
  var desk = Desk.new((Int(columns), Int(rows)))
  for keys in [
    try_arm[..],
    "\r",
    down,
    "aP{tab}1{tab}5",
    "\r",
    "e0",
    escape,
    "x",
    "\r",
    "rZ",
    "\r",
  ] {
    _ = desk.press(keys)
  }
}

test "a terminal of 12 rows still shows the tree" {
  expect screen_after(down, (80, 12)).contains("├ Science 3 102,000")
}

test "at any height from 10 rows, both the selected row and a move's largest changes show" {
  var desk = Desk.new((80, each(10..=30)))
  for keys in [try_arm[..], "\r"] {
    screen = desk.press(keys)
    expect screen.contains("├ Surgical Arm 1 12,000")
    expect screen.contains("+5,800 Drone Swarms -4,550 Dark Matter Map")
  }
}

test "every field can be reached on a short screen" {
  var desk = Desk.new((80, each(10..=24)))
  _ = desk.press("{down}{down}a")
  for column in ["name", "weight", "request", "minimum", "ceiling"] {
    expect desk.press("77").contains("{column} 77")
    _ = desk.press(down)
  }
}

// Tabs to the winners and losers, scrolls through them by rows, and returns all that came into view
// below their heading. The focus ends where it began.
fn Desk.scroll_through_lists(edit self) -> Text {
  _ = @frame()
  start = @session.focused_name()
  var seen = ""
  loop {
    _ = @press(tab)
    if @session.focused_name() == start { return seen }
    if @session.focused_name()?.starts_with("effects") != true { continue }

    var screen = @press(home), unmoved = 0

    // A long name can have several rows in a row that are the same.
    while unmoved < 4 {
      seen.add(panel_text(screen).cut_text(" loser").1 else "")
      earlier = replace(edit screen, @press(down))
      unmoved = if screen == earlier { unmoved + 1 } else { 0 }
    }
  }
}

test "on a short screen, the net effect's winners and a withdrawal's loser can be reached" {
  var desk = Desk.new((80, each(10..=16)))
  _ = desk.press("e{clear}200000\rn")
  seen = desk.scroll_through_lists()
  for winner in ["+23,200 Dark Matter Map", "+11,800 Drone Swarms", "+3,000 Surgical Arm"] {
    expect seen.contains(winner)
  }

  desk.select("Surgical Arm")
  for keys in ["x", "\r"] {
    _ = desk.press(keys)
    expect desk.scroll_through_lists().contains("-12,000 Surgical Arm (withdrawn)")
  }
}

test "at 80 by 10, a long name hides neither a move's destinations nor its winners and losers" {
  var desk = Desk.new((80, 10))
  desk.select("Surgical Arm")
  _ = desk.press("r{clear}Force Feedback for a Remote Surgical Arm\rm")
  seen = desk.scroll_through_lists()
  for change in [
    "+9,000 Drone Swarms",
    "-4,400 Whale Song",
    "-4,400 Dark Matter Map",
    "-200 Pulsar Timing",
  ] {
    expect seen.contains(change)
  }

  for lab in ["Marine Biology", "Astrophysics", "Materials", "Digital Archives"] {
    expect panel_text(desk.press("")).contains("to {lab}? Move to")
    expect ui.highlighted_text(desk.frame()).contains(lab)
    _ = desk.press(down)
  }
}

// Every name has a prefix, and ends in a word of its own.
fn expect_can_reach_changes(edit desk: Desk, prefix: Str) {
  effect = desk.app.shown_effect() else return
  seen = desk.scroll_through_lists()
  for change in effect.winners + effect.losers {
    expect seen.contains(" {signed(change.gain())} ")
    expect seen.contains(" {change.name.trim_prefix(prefix)} ")
  }
}

test "from 80 by 10 up, every winner, loser and destination of any step can be reached" (
  sketch: Sketch,
) {
  var rng = random.new(sketch.seed)
  prefix = ["", "One Two Three ", "Force Feedback for a Remote Surgical Arm "][rng.below(3)].repeat(
    1 + rng.below(3)
  )

  // The smallest sizes are the likeliest.
  var desk = Desk.on(
    sketch.plan_with_prefix(prefix),
    (80 + rng.below(2) * rng.below(40), 10 + rng.below(2) * rng.below(15)),
  )
  _ = desk.frame()
  desk.app.select_row(if rng.below(6) == 0 { 0 } else { rng.below(desk.app.rows.size) })
  _ = desk.press(["m", "x", "e0", "aNew{tab}1{tab}5000000000000"][rng.below(4)])
  :preview(preview) = copy desk.app.panel else return
  if preview.choice is :destination(among, _, _) {
    for to in among {
      name = Text(desk.app.outcome.name(to))
      expect panel_text(desk.press("")).contains(" {name.trim_prefix(prefix)}? Move to ")
      expect desk.session.focused_name() == panels.destination_list
      _ = desk.press(down)
    }
  }

  expect_can_reach_changes(edit desk, prefix)
  if preview.choice is :form(_, :unchanged | :refused(_)) { return }

  for keys in ["\r", "n"] {
    _ = desk.press(keys)
    expect_can_reach_changes(edit desk, prefix)
  }
}
