import ./testing/desk { Desk, screen_after }
import ./testing/keys { down }

test "the tree shows each unit's share, what flows in or out, and its award" {
  screen = screen_after("")
  expect screen.contains("120,000 of 120,000 credits awarded")
  expect screen.contains("""
    ├ Science 3 102,000 60,000 +4,800 64,800
    │ ├ Marine Biology 1 17,000 20,000 -3,000 17,000
    │ │ ├ Coral Genomes 1 4,000 10,000 -6,000 4,000
    │ │ └ Whale Song 1 13,000 10,000 +3,000 13,000
    """)
}

test "the arrows select a row, and the panel explains it" {
  var desk = Desk.new()
  screen = desk.press(down.repeat(3))
  expect ui.highlighted_text(desk.frame()).contains("Coral Genomes")
  expect screen.contains("Coral Genomes (project, asks for 4,000)")
  expect screen.contains("-6,000 passed on, as it wasn't asked for")
  expect screen.contains("3,000 from Marine Biology → 3,000 to Astrophysics")
}

test "a wide screen adds bars, and a narrow one keeps the awards" {
  expect screen_after("", (120, 40)).contains("4,000 {"█".repeat(12)}{"░".repeat(18)}")
  expect screen_after("", (46, 40)).contains("Coral Genomes -6,000 4,000")
}
