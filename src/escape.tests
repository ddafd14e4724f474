// Esc counts however soon another key follows it. These tests run the real main, which reads the
// keys.
import ./main { file, run_typing }
import ./testing/keys { back_tab, ctrl_c, ctrl_z, down, end, escape, page_down, tab, up }
import ./testing/plan_texts { three_with_notes }

with main

const withdraw_whale = "{down.repeat(4)}x"

test "Esc cancels a withdrawal though m arrives with it, and Enter then makes the move" {
  expect run_typing([withdraw_whale, "{escape}m", "\r", "s", "qd"]) == 0
  expect file("award-statement.txt").contains("""
    1. Moved Whale Song from Marine Biology to Astrophysics
      Dark Matter Map  +550  36,800  →  37,350
      Whale Song       -550  13,000  →  12,450

    NET EFFECT
    """)
}

test "Esc cancels a withdrawal though the down arrow arrives with it, and that selects the next row" {
  expect run_typing([withdraw_whale, escape + down, "r2\r", ctrl_c]) == 130
  expect Log.lines == ["Not saved: the rename of Astrophysics to Astrophysics2 (lab)"]
}

test "Esc cancels a withdrawal though Enter or q arrives with it" {
  expect run_typing([withdraw_whale, escape + each("\rq", "q"), "\r", ctrl_c]) == 0
  expect Log.lines.is_empty()
}

// Every ASCII key but Ctrl-C and Ctrl-Z, a letter that isn't ASCII, special keys and a paste.
fn every_key() -> List<Text> {
  var keys = List.filled_by(128, code => "{Char(u8(code))}")
  keys.retain(key => key != ctrl_c and key != ctrl_z)
  keys + ["é", up, down, "\x1bOB", end, page_down, back_tab, "\x1b[200~m\x1b[201~"]
}

// What these keys leave in the plan's file and the unsaved list. She then presses Enter, and
// renames whatever is selected. With an edit unsaved, q only asks.
fn result_of(groups: List<Str>) -> (Text, List<Text>) {
  plan = three_with_notes.replace("lab,L,", "lab,M,F,1,,,,,\nlab,L,")
  Fs.files = Map.of_pairs([("plan.csv", copy plan.bytes)])
  (Terminal.columns, Terminal.rows) = (40, 10)  // A small screen is quicker to draw.
  Log.lines.clear()
  expect run_typing(["{end}e0\r"] + groups + ["\r", escape, "r2\r", ctrl_c]) == 130
  (file("plan.csv"), Log.lines.map(line => Text(line)))
}

test "Esc and any key do the same together as a second apart, in any preview or question" {
  start = each("x", "m", "e0", "rs", "aKelp{tab}1{tab}5", "q")
  key = each(every_key())
  expect result_of([start, escape + key]) == result_of([start, escape, key])
}

test "Esc cancels a step though the keys that arrive with it begin like a terminal's reply" {
  start = each("x", "e0")
  expect result_of([start, escape + each("P1", "]l", "_G")]) == result_of([start, escape])
}

test "a special key that the program has no use for doesn't cancel a step" {
  key = each("\x1b[E", "\x1bOP", "\x1b[1;3C", "\x1b[25~")
  expect result_of(["x", key]) == result_of(["x"])
}
