import random
import tasks
import ./testing/app_steps { submit }
import ./testing/keys { ctrl_c }
import ./testing/plan_texts { northfield_csv }
import ./testing/samples { Sketch, northfield }

with main

test "q quits, and the terminal is put back" {
  // If the q were lost, the program would rightly keep running.
  run_as_written()
  Stdin.after(2s, "q")
  expect main() == 0 and Terminal.mode is :normal
  expect Stdout.out.contains("Coral Genomes")
}

test "Ctrl-C isn't a success" {
  run_as_written()
  Stdin.after(1s, ctrl_c)
  expect main() == 130
}

test "the terminal is put back after SIGTERM" {
  run_as_written()  // If the signal were lost, the program would rightly keep running.
  Signals.after(1s, :term)
  _ = main()
  expect Terminal.mode is :normal and Signals.exit_signal == :term
}

test "it says so if there's no terminal" {
  Terminal.attached = false
  expect main() == 1 and Log.lines.any(line => line.contains("can't use the terminal"))
}

test "a plan that's missing or has a mistake is reported before the screen opens" {
  run_as_written()
  put_plan(northfield_csv.replace("Science,2", "Sience,2"))
  expect main() == 1
  expect Log.lines.last()?.ends_with(`row 7: there's no faculty called "Sience"`) == true

  _ = Fs.files.swap_remove("plan.csv")
  expect main() == 1 and Log.lines.last()?.contains("no such file") == true
  expect Stdout.out.is_empty()
}

test "a plan is refused if two of its other columns have the same heading, ignoring case" {
  run_as_written()
  put_plan(northfield_csv.replace("\n", ",,\n").replace("credits,,", "credits,notes,Notes"))
  expect main() == 1
  expect Log.lines.last()?.ends_with("two columns have the same name, on line 1") == true
}

// Moves the selected unit somewhere, or types a 2 after its name or its first figure.
fn make_any_step(edit app: App, edit rng: random.Rng) {
  match rng.below(6) {
    0 => app.start_edit()
    1 => app.start_rename()
    else => app.start_move()
  }

  if app.panel.form() is some(form) {
    var fields = copy form.fields
    fields[0].text.add("2")
    app.retype(fields)
  } else {
    app.try_destination(rng.below(4))
  }

  app.confirm()
}

test "whatever the units are called, each unsaved change has its own line, which says whose it is" (
  sketch: Sketch,
) {
  saved = sketch.plan_with_namesakes()
  var app = App.new(saved), rng = random.new(sketch.seed)
  for _ in 0..20 {
    app.select_row(rng.below(app.rows.size))
    make_any_step(edit app, edit rng)
  }

  var wanted = List<(Text, Text)>()
  for id, unit in app.outcome.plan.units {
    whose = "{unit.name} ({unit.role.kind()})"
    has_new_credits = id == saved.university and app.outcome.plan.credits != saved.credits
    if unit.name != saved.units[id].name { wanted.push(("rename", whose)) }
    if unit.parent != saved.units[id].parent { wanted.push(("move", whose)) }
    if unit.weight != saved.units[id].weight or has_new_credits { wanted.push(("edit", whose)) }
  }

  list_unsaved(app)
  expect Log.lines.size == wanted.size
  for at, (noun, whose) in wanted {
    expect Log.lines[at].starts_with("Not saved: the {noun} of ") and Log.lines[at].contains(whose)
  }
}

test "a change is listed once, however many failed writes may also lack it" {
  var app = App.new(northfield())
  for row in [1, 2, 3] {
    if row > 1 { app.mark_in_doubt(none, app.memory) }
    app.select_row(row)
    app.start_rename()
    submit(edit app, ["N{row}"])
  }

  list_unsaved(app)
  expect Log.lines.size == 3
}
