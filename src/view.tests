// A Session runs the view with no terminal.
import ./samples { northfield }

const down = "\x1b[B"

type Desk { app: App, session: ui.Session }

fn Desk.new(size: (Int, Int) = (80, 40)) -> Desk {
  Desk { app: App.new(northfield()), session: ui.Session.new(size) }
}

fn Desk.frame(edit self) -> tui.Frame {
  @session.render((edit provider) => with ui.View = edit provider { show(edit @app) })
}

// Types the keys, and returns the screen with each run of spaces as one.
fn Desk.press(edit self, keys: Str) -> Text {
  _ = @frame()
  @session.send_keys(keys)
  @frame().text().lines().map(line => line.words().list().join(" ")).join("\n")
}

fn screen_after(keys: Str, size: (Int, Int) = (80, 40)) -> Text {
  var desk = Desk.new(size)
  desk.press(keys)
}

test "the tree shows each unit's share, what flows in or out, and its award" {
  screen = screen_after("")
  expect screen.contains("120,000 of 120,000 credits awarded")
  expect screen.contains("""
    ├ Science 3 102,000 60,000 +4,800 64,800
    │ ├ Marine Biology 1 17,000 20,000 -3,000 17,000
    │ │ ├ Coral Genomes 1 4,000 10,000 -6,000 4,000
    │ │ └ Whale Song 1 13,000 10,000 +3,000 13,000
    """)
}

test "the arrows select a row, and the panel explains it" {
  var desk = Desk.new()
  screen = desk.press(down.repeat(3))
  expect ui.highlighted_text(desk.frame()).contains("Coral Genomes")
  expect screen.contains("Coral Genomes (project, asks for 4,000)")
  expect screen.contains("-6,000 passed on, as it wasn't asked for")
  expect screen.contains("3,000 from Marine Biology → 3,000 to Astrophysics")
}

test "a wide screen adds bars, and a narrow one keeps the awards" {
  expect screen_after("", (120, 40)).contains("4,000 {"█".repeat(12)}{"░".repeat(18)}")
  expect screen_after("", (46, 40)).contains("Coral Genomes -6,000 4,000")
}

test "a screen of any size can be drawn" (columns: u8, rows: u8) {
  _ = screen_after(down, (Int(columns), Int(rows)))
}
