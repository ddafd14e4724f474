// A fake machine and terminal, which any test file gets by `with main`. Its plan.csv is the
// Northfield example. Time is simulated, so waiting takes no time.
import sockets { FakeSignals }
import system { FakeDisk, FakeEnv, FakeLog, FakeStdin, FakeStdout }
import unix { FakeTerminal }
import ./testing/plan_texts { northfield_csv }

fn disk_with_files() -> FakeDisk {
  var disk = FakeDisk.new()
  disk.files["plan.csv"] = copy northfield_csv.bytes
  disk.files["old.txt"] = copy "last year".bytes
  disk
}

with Env = FakeEnv { vars: Map(), arguments: ["plan.csv"] },
  Fs, Disk, FileInfo, FileControl = disk_with_files(),
  Log = FakeLog.new(),
  Signals = FakeSignals.new(),
  Stdin = FakeStdin { input: [], stays_open: true },
  Stdout, Console = FakeStdout.new(),
  Terminal = FakeTerminal.new()

// For a test that saves without running main.
pub fn files() -> Files { Files { plan: "plan.csv", statement: "old.txt" } }

pub fn file(name: Str) -> Text { Fs.files[name].utf8_lossy() }

// Replaces the plan's file, as somebody else might.
pub fn put_plan(text: Str) { Fs.files["plan.csv"] = copy text.bytes }

// Runs the program, and types each group of keys a second after the one before it.
pub fn run_typing(groups: [Str]) -> u8 {
  run_as_written()  // If a key were lost, the program would rightly keep running.
  for position, keys in groups { Stdin.after(1s * (position + 1), keys) }
  main()
}
