// These tests run the real main on a fake terminal. Time is simulated, so waiting takes no time.
import sockets { FakeSignals }
import system { FakeDisk, FakeEnv, FakeLog, FakeStdin, FakeStdout }
import unix { FakeTerminal }
import ./samples { northfield_csv }

fn disk_with_plan() -> FakeDisk {
  var disk = FakeDisk.new()
  disk.files["plan.csv"] = copy northfield_csv.bytes
  disk
}

with Env = FakeEnv { vars: Map(), arguments: ["plan.csv"] },
  Fs, Disk, FileInfo, FileControl = disk_with_plan(),
  Log = FakeLog.new(),
  Signals = FakeSignals.new(),
  Stdin = FakeStdin { input: [], stays_open: true },
  Stdout, Console = FakeStdout.new(),
  Terminal = FakeTerminal.new()

// Selects Surgical Arm, and moves it to Digital Archives.
const move_arm = "{"\x1b[B".repeat(11)}m\x1b[F\r"

// Runs the program, and types each group of keys a second after the one before it.
fn run_typing(groups: [Str]) -> u8 {
  run_as_written()  // If a key were lost, the program would rightly keep running.
  for position, keys in groups { Stdin.after(1s * (position + 1), keys) }
  main()
}

fn file(name: Str) -> Text { Fs.files[name].utf8_lossy() }

test "q quits, and the terminal is put back" {
  // If the q were lost, the program would rightly keep running.
  run_as_written()
  Stdin.after(2s, "q")
  expect main() == 0 and Terminal.mode is :normal
  expect Stdout.out.contains("Coral Genomes")
}

test "Ctrl-C isn't a success" {
  run_as_written()
  Stdin.after(1s, "\x03")
  expect main() == 130
}

test "the terminal is put back after SIGTERM" {
  run_as_written()  // If the signal were lost, the program would rightly keep running.
  Signals.after(1s, :term)
  _ = main()
  expect Terminal.mode is :normal and Signals.exit_signal == :term
}

test "it says so if there's no terminal" {
  Terminal.attached = false
  expect main() == 1 and Log.lines.any(line => line.contains("can't use the terminal"))
}

test "a plan that's missing or has a mistake is reported before the screen opens" {
  run_as_written()
  Fs.files["plan.csv"] = copy northfield_csv.replace("Science,2", "Sience,2").bytes
  expect main() == 1
  expect Log.lines.last()?.ends_with(`row 7: there's no faculty called "Sience"`) == true

  _ = Fs.files.swap_remove("plan.csv")
  expect main() == 1 and Log.lines.last()?.contains("no such file") == true
  expect Stdout.out.is_empty()
}

test "s saves a statement of the tree as it now is" {
  expect run_typing([move_arm, "s", "q"]) == 0
  expect file("award-statement.txt")
    .contains("Moved Surgical Arm from Robotics to Digital Archives")
  expect file("award-statement.txt").contains("=   24,000  awarded, 6,000 short")
  expect file("plan.csv") == northfield_csv
}

test "an earlier statement is replaced only after y" {
  Env.arguments = ["plan.csv", "--statement", "old.txt"]
  Fs.files["old.txt"] = copy "last year".bytes
  expect run_typing(["s", "\x1b", "q"]) == 0 and file("old.txt") == "last year"
  expect run_typing(["s", "y", "q"]) == 0 and file("old.txt").starts_with("AWARD STATEMENT")
}

test "a statement never replaces the plan" {
  Env.arguments = ["plan.csv", "--statement", "./plan.csv"]
  expect run_typing(["s", "y", "q"]) == 0 and file("plan.csv") == northfield_csv
  expect Stdout.out.contains("is the plan itself")
}

test "a statement that can't be saved is reported, and the program carries on" {
  Fs.free_bytes = 0
  expect run_typing(["s", "q"]) == 0 and not Fs.files.has("award-statement.txt")
  expect Stdout.out.contains("The statement wasn't saved")
}
