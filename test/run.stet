// Types into the built program, PROGRAM, on a terminal of its own, and checks what it draws and
// saves. It does that for the example, and for a plan far larger than any university's.
import exec
import io
import net
import settings
import tasks
import extra/tui
import /src/testing/keys { backspace, clear, down, end, escape, home, tab }
import /src/testing/plan_texts { header, northfield_csv, one_lab_csv }

// Runs the program on a plan. Each step has keys to type, and then some text to wait for.
fn play(plan: Str, steps: [(Str, Str)]) {
  io.save("plan.csv", plan)
  io.remove("award-statement.txt")
  program = settings.program("PROGRAM") else panic("PROGRAM isn't set")
  options = exec.Start {
    input: :terminal,
    output: :terminal,
    rows: 24,
    columns: 80,
    input_permit: exec.any_input(),
  }

  :started(child) = exec.start("{program} plan.csv", options) else panic("it didn't start")
  terminal = Exec.stream(child, :input) else panic("it has no terminal")
  var screen = tui.Pane.new(80, 24, 0)
  wait_for(terminal, edit screen, "credits awarded")
  for (keys, expected) in steps {
    terminal.add(keys.bytes)
    wait_for(terminal, edit screen, expected)
  }

  terminal.add("q".bytes)

  // Read to the end, since it can't end while the terminal's buffer is full.
  while tasks.limit_waits(30s, () => terminal.next()) is not none {}
  if not exec.wait_for_end(child) is :exited(0) { panic("it didn't end cleanly") }
}

// Plays the program's output on `screen`, which is a terminal emulator, until that shows `text`.
fn wait_for(terminal: net.Conn, edit screen: tui.Pane, text: Str) {
  while not screen.frame(0).text().contains(text) {
    output = tasks.limit_waits(30s, () => terminal.next()) catch _ { none }
    _ = screen.push(output else panic("it didn't show {text}, but {screen.frame(0).text()}"))
  }
}

fn check_file(path: Path, text: Str) {
  if not io.read_text(path).contains(text) { panic("{path} doesn't have {text}") }
}

fn play_example() {
  play(northfield_csv, [
    (down.repeat(11), "added to meet its guarantee"),
    ("m{end}", "+5,800 Drone Swarms"),
    ("\r", "Moved Surgical Arm"),
    ("s", "Saved the statement"),
    ("w", "Saved the steps"),
  ])
  check_file("award-statement.txt", "1. Moved Surgical Arm from Robotics to Digital Archives")
  check_file("plan.csv", "project,Surgical Arm,Digital Archives,1,12000,9000,,\n")
}

fn play_revisions() {
  play(northfield_csv, [
    ("e{clear}10999\r", "Refused: the guarantees come to 11,000"),
    ("{clear}200000", "The total awarded rises by 38,000."),
    ("\r", "158,000 of 200,000 credits awarded"),
    ("{end}aFolk Songs, \"quux\"{tab}1{tab}10000\r", "Added Folk Songs"),
    ("{home}{down.repeat(13)}x\r", "Withdrew Battery Search"),
    ("n", "Net effect"),
    ("s", "Saved the statement"),
    ("w", "Saved the steps"),
  ])
  check_file("award-statement.txt", "The total awarded rose by 32,000, from 120,000 to 152,000.")
  play(io.read_text("plan.csv"), [
    ("", "152,000 of 200,000 credits awarded"),
    (end, "Folk Songs, \"quux\" (project"),
  ])
}

fn play_renames() {
  play(northfield_csv, [
    ("{down.repeat(9)}r{clear}materials\r", "Refused: there's already a lab called"),
    ("{clear}Autonomous Systems\r", "Renamed Robotics to Autonomous Systems"),
    ("{end}r{clear} Songs, \"quux\" and tales \r", "Renamed Oral Histories"),
    ("w", "Saved the steps"),
  ])
  check_file("plan.csv", "project,Drone Swarms,Autonomous Systems,3,30000,,,\n")
  play(io.read_text("plan.csv"), [(end, "Songs, \"quux\" and tales (project")])
}

// Half of the 100,000 projects are in one lab, and the rest are spread over 2,000.
fn play_large_plan() {
  var plan = "{header}university,U,,,,,,4000000000000000000\n"
  for n in 0..20 { plan.add("faculty,F{n},U,{1_000_000_000 - n},,,,\n") }
  for n in 0..2_000 { plan.add("lab,L{n},F{n % 20},{n % 7 + 1},,,,\n") }
  for n in 0..100_000 {
    lab = if n % 2 == 0 { 0 } else { n / 2 % 2_000 }
    request = n * 7_919 % 100_003 * 1_500_000_001
    plan.add("project,P{n},L{lab},{n * 9_973 + 1},{request},{n % 3 * 1_000_000_000_000},,\n")
  }

  play(plan, [
    (end, "P99999 (project"),
    ("m", "Move P99999 from L1999 to L0?"),
    ("\r", "Moved P99999"),
    ("{home}e{clear}3", "Can't be done"),
    ("{"0".repeat(18)}\r", "Edited U"),
    ("{down.repeat(3)}x\r", "Withdrew P0"),
    ("aExtra{tab}5{tab}5\r", "Added Extra"),
    ("{home}{down}{down}ra\r", "Renamed L0 to L0a"),
    ("{down}r{backspace}4", "Can't be done"),
    ("a\r", "Renamed P1 to P4a"),
    ("n", "Net effect"),
    ("s", "Saved the statement"),
    ("w", "Saved the steps"),
    ("uuuuuu", "Undid the move"),
    ("w", "Saved the steps"),
  ])
  if io.read_text("award-statement.txt").count(" (project, ") != 100_000 {
    panic("the statement doesn't explain every project")
  }

  if io.read_text("plan.csv") != plan { panic("the undone plan isn't the original") }
}

// The preview falls behind, so Esc and x are both waiting by the time that they're read.
fn play_canceling_while_busy() {
  var plan = "{header}university,U,,,,,,9000000\n"
  for n in 0..10 { plan.add("faculty,F{n},U,1,,,,\n") }
  for n in 0..200 { plan.add("lab,L{n},F{n % 10},{n % 7 + 1},,,,\n") }
  for n in 0..50_000 {
    plan.add("project,P{n},L{n % 200},{n % 5 + 1},{n % 400 + 1},,,\n")
  }

  play(plan, [
    ("{down.repeat(3)}m", "Move P0 from L0 to L1?"),
    ("{down.repeat(10)}{escape}x\r", "Withdrew P0"),
    ("s", "Saved the statement"),
    ("uu", "There's no step to undo."),
  ])
  check_file("award-statement.txt", "1. Withdrew P0 from L0")
}

// The requests for each unit of weight are too close for a float to tell apart. They rise and then
// fall, so the middle one in the plan's order is always the largest.
fn play_close_rates() {
  var plan = one_lab_csv(0)
  for n in 0..200_000 {
    weight = 1_000_000_000 - min(n, 200_000 - n)
    plan.add("project,P{n},L,{weight},{weight * 10_000 + 1},,,\n")
  }

  play(plan, [(end, "P199999 (project")])
}

fn main() {
  play_example()
  play_revisions()
  play_renames()
  play_large_plan()
  play_canceling_while_busy()
  play_close_rates()
}
