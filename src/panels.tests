import random
import ./plan_file
import ./testing/desk { Desk, panel_text }
import ./testing/keys { back_tab, down, end, home, tab, try_arm, up }
import ./testing/plan_texts { header, northfield_csv }
import ./testing/samples { Sketch }

// Four labs of 20 hungry projects, so that a move has more winners than the panel has room for.
fn crowded_desk() -> Desk {
  var text = "{header}university,U,,,,,,1000000\nfaculty,F,U,1,,,,\n"
  for lab in 0..4 { text.add("lab,L{lab},F,1,,,,\n") }
  for n in 0..80 {
    text.add("project,P{n},L{n / 20},{30 - n % 20},1000000,,,\n")
  }

  Desk.on(plan_file.parse(text), (80, 24))
}

test "the next destination's lists start at the top, though the last one's were scrolled" {
  var desk = crowded_desk()
  expect desk.press("{down.repeat(3)}m").contains("+1,396 P1 ")
  expect not desk.press("{tab}{end}").contains("+1,396 P1 ")
  expect desk.press("{back_tab}{down}").contains("+1,396 P1 ")
}

test "after any keys, a move that has just come into the panel shows its largest changes" (
  seed: u64,
) {
  var desk = crowded_desk(), rng = random.new(seed)
  _ = desk.press("{down.repeat(3)}m")
  keys: [Str] = [up, down, tab, back_tab, end, "\r", "m", "u", "l"]
  for _ in 0..20 {
    earlier = desk.app.shown_step().map(move => move.phrase.subject)
    screen = desk.press(keys[rng.below(keys.size)])
    move = desk.app.shown_step() else continue
    if desk.app.panel is :why or earlier == move.phrase.subject { continue }

    for change in [move.effect.winners[0], move.effect.losers[0]] {
      expect screen.contains("{signed(change.gain())} {change.name} ")
    }
  }
}

test "long names hide neither a project's ceiling nor where it's about to go" {
  text = northfield_csv
    .replace("Pulsar Timing", "Pulsar Timing Arrays for Gravitational Waves")
    .replace("Marine Biology", "Laboratory for Computational Biology")
    .replace("Robotics", "Laboratory for Computational Robotics")
  var desk = Desk.on(plan_file.parse(text), (80, 24))
  expect panel_text(desk.press(down.repeat(7))).contains("ceiling 11,000")
  expect panel_text(desk.press("m{down}")).contains("to Laboratory for Computational Robotics?")
}

// Japanese may wrap between any two characters, so the end of a row needn't stand for a space.
fn has_wrapped(panel: Str, text: Str) -> Bool {
  panel.replace(" ", "").contains(text.replace(" ", ""))
}

test "in any plan, the panel tells apart names that differ only at the end" (sketch: Sketch) {
  var rng = random.new(sketch.seed)
  prefix = ["Research ", "計算科学 "][rng.below(2)].repeat(rng.below(7))
  var desk = Desk.on(sketch.plan_with_prefix(prefix), (60 + rng.below(60), 24))
  outcome = desk.app.outcome
  why = panel_text(desk.press(down.repeat(rng.below(desk.app.rows.size))))
  expect has_wrapped(why, explanation.heading(outcome, desk.app.selected()))

  for keys in ["m", "\r"] {
    panel = panel_text(desk.press(keys))
    move = desk.app.shown_step() else return
    expect has_wrapped(panel, move.phrase.subject)
    if move.effect.winners.is_empty() { continue }

    var lists = ""
    for key in ["{tab}{home}"] + List.filled(16, Text(down)) {
      lists.add(panel_text(desk.press(key)).cut_text(" loser").1 else "")
    }

    for change in move.effect.winners.first_items(1) + move.effect.losers.first_items(1) {
      expect lists.contains(" {signed(change.gain())} ")
      expect lists.contains(" {change.name.trim_prefix(prefix)} ")
    }
  }
}

test "a screen that's too narrow for two lists still has whole figures, and names" {
  text = northfield_csv.replace("000\n", "000000000000000\n").replace("000,", "000000000000000,")
  var desk = Desk.on(plan_file.parse(text), (60, 24))
  screen = desk.press(try_arm)
  expect screen.contains("+5,800,000,000,000,000 Drone Swarms")
  expect screen.contains("-4,550,000,000,000,000 Dark Matter Map")
}
