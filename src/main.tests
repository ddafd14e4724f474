import tasks
import ./testing/keys { ctrl_c }
import ./testing/plan_texts { northfield_csv }

with main

test "q quits, and the terminal is put back" {
  // If the q were lost, the program would rightly keep running.
  run_as_written()
  Stdin.after(2s, "q")
  expect main() == 0 and Terminal.mode is :normal
  expect Stdout.out.contains("Coral Genomes")
}

test "Ctrl-C isn't a success" {
  run_as_written()
  Stdin.after(1s, ctrl_c)
  expect main() == 130
}

test "the terminal is put back after SIGTERM" {
  run_as_written()  // If the signal were lost, the program would rightly keep running.
  Signals.after(1s, :term)
  _ = main()
  expect Terminal.mode is :normal and Signals.exit_signal == :term
}

test "it says so if there's no terminal" {
  Terminal.attached = false
  expect main() == 1 and Log.lines.any(line => line.contains("can't use the terminal"))
}

test "a plan that's missing or has a mistake is reported before the screen opens" {
  run_as_written()
  put_plan(northfield_csv.replace("Science,2", "Sience,2"))
  expect main() == 1
  expect Log.lines.last()?.ends_with(`row 7: there's no faculty called "Sience"`) == true

  _ = Fs.files.swap_remove("plan.csv")
  expect main() == 1 and Log.lines.last()?.contains("no such file") == true
  expect Stdout.out.is_empty()
}

test "a plan is refused if two of its other columns have the same heading, ignoring case" {
  run_as_written()
  put_plan(northfield_csv.replace("\n", ",,\n").replace("credits,,", "credits,notes,Notes"))
  expect main() == 1
  expect Log.lines.last()?.ends_with("two columns have the same name, on line 1") == true
}
