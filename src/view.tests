import random
import ./testing/desk { Desk, pick_keys, screen_after }
import ./testing/keys { clear, down, escape }
import ./testing/samples { Sketch, one_lab }

test "a key that can't be acted on says why" {
  expect screen_after(each("m", "{down}m")).contains("Select a project or a lab to move.")
  expect screen_after("l").contains("Nothing has been changed yet.")

  var desk = Desk.on(one_lab(9))
  expect desk.press("{down}{down}m").contains("There's nowhere else for it to go.")
}

test "every key is listed at 80 by 24" {
  screen = screen_after("", (80, 24))
  for help in [
    "m move", "e edit", "r rename", "a add", "x withdraw", "u undo", "l last", "n net effect",
    "s save statement", "w write plan", "q quit",
  ] {
    expect screen.contains(help)
  }
}

test "during a preview, the top line has the totals of the tree that's on the screen" {
  var desk = Desk.new((80, 24))
  expect desk.press("e{clear}200000").starts_with("158,000 of 200,000 credits awarded · preview")

  // This is refused, so the tree is the present plan's.
  screen = desk.press("{clear}5")
  expect screen.starts_with("120,000 of 120,000 credits awarded · preview")
  expect screen.contains("Northfield University 172,000 120,000 120,000")
  expect desk.press("{clear}200000{escape}").starts_with("120,000 of 120,000 credits awarded ↑")
}

test "after any keys, the top line agrees with the university's row of the tree" (sketch: Sketch) {
  var desk = Desk.on(sketch.plan(), (220, 70)), rng = random.new(sketch.seed)
  for _ in 0..12 {
    lines = desk.press(pick_keys(edit rng)).lines().map(line => Text(line))
    if desk.app.notice is not none { continue }

    // After the name come the request, the share, any flow and the award.
    figures = lines[2].words().list()[1..].map(word => Text(word))
    award = if figures[2].starts_with("-") { figures[3] } else { figures[2] }
    expect lines[0].starts_with("{award} of {figures[1]} credit")
  }
}
