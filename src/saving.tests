// When a file is replaced, and when it's left alone. statement.tests and rewriting.tests check what
// goes into the files.
import tasks
import ./main { file, files, put_plan, run_typing }
import ./testing/app_steps { move, submit, withdraw }
import ./testing/keys { ctrl_c, escape, move_arm }
import ./testing/plan_texts { northfield_csv, with_arm_moved }
import ./testing/samples { northfield }

with main

fn app_having_moved(project: Str) -> App {
  var app = App.new(northfield())
  move(edit app, project, "Digital Archives")
  app
}

test "an earlier statement is replaced only after y" {
  Env.arguments = ["plan.csv", "--statement", "old.txt"]
  expect run_typing(["s", escape, "q"]) == 0 and file("old.txt") == "last year"
  expect run_typing(["s", "y", "q"]) == 0 and file("old.txt").starts_with("AWARD STATEMENT")
}

test "a statement never replaces the plan" {
  Env.arguments = ["plan.csv", "--statement", "./plan.csv"]
  expect run_typing(["s", "y", "q"]) == 0 and file("plan.csv") == northfield_csv
  expect Stdout.out.contains("is the plan itself")
}

test "a statement that can't be saved is reported, and the program carries on" {
  Fs.free_bytes = 0
  expect run_typing(["s", "q"]) == 0 and not Fs.files.has("award-statement.txt")
  expect Stdout.out.contains("The statement wasn't saved")
}

test "a power cut leaves the old statement or the whole new one" {
  var app = app_having_moved("Surgical Arm")
  Disk.power_loss_after = each(0..10)
  carry_out(:replace_statement, files(), edit app)
  Disk.restart(each(0..10))
  expect file("old.txt") == statement.write(app.opened, app.outcome, app.history)
    or (file("old.txt") == "last year" and app.notice?.is_problem == true)
}

test "q asks about unsaved moves" {
  expect run_typing([move_arm, "q", escape, "q", "d"]) == 0 and file("plan.csv") == northfield_csv
  expect run_typing([move_arm, "u", "q"]) == 0
  expect run_typing([move_arm, "q", "w"]) == 0 and file("plan.csv") == with_arm_moved
}

test "the program stays open if the moves can't be written" {
  Fs.free_bytes = 0
  expect run_typing([move_arm, "q", "w", ctrl_c]) == 130 and file("plan.csv") == northfield_csv
  expect Stdout.out.contains("The steps weren't saved")
}

test "a plan that somebody else has changed isn't overwritten" {
  theirs = northfield_csv.replace("13000", "14000")
  _ = tasks.all(
    () => run_typing([move_arm, "w", "qd"]),
    () => {
      _ = tasks.sleep(1500ms)
      io.save("plan.csv", theirs)
    },
  )
  expect file("plan.csv") == theirs and Stdout.out.contains("changed elsewhere")
}

test "a plan that has been removed isn't written again, and w with no moves writes nothing" {
  _ = tasks.all(
    () => run_typing(["w", move_arm, "w", "qd"]),
    () => {
      _ = tasks.sleep(2500ms)
      io.remove("plan.csv")
    },
  )
  expect not Fs.files.has("plan.csv") and Stdout.out.contains("changed elsewhere")
  expect Stdout.out.contains("There are no steps to save.")
}

test "a power cut leaves the old plan or the new one, and the new one if it was said to be saved" {
  var app = app_having_moved("Surgical Arm")
  Disk.power_loss_after = each(0..10)
  carry_out(:plan, files(), edit app)
  Disk.restart(each(0..10))
  expect file("plan.csv") == with_arm_moved
    or (file("plan.csv") == northfield_csv and app.has_unsaved())
}

// One of these failures comes after the file has been replaced.
test "after a disk's failure, writing the moves again succeeds" {
  var app = app_having_moved("Surgical Arm")
  Fs.failing_changes = [each(0..10)]
  carry_out(:plan, files(), edit app)
  Fs.failing_changes = []
  carry_out(:plan, files(), edit app)
  Disk.restart(each(0..10))
  expect file("plan.csv") == with_arm_moved and not app.has_unsaved()
}

test "a move that's undone after a failed write isn't left in the file unnoticed" {
  var app = app_having_moved("Surgical Arm")
  Fs.failing_changes = [each(0..10)]
  carry_out(:plan, files(), edit app)
  Fs.failing_changes = []
  app.undo()
  expect file("plan.csv") == northfield_csv or app.has_unsaved()
  carry_out(:plan, files(), edit app)
  expect file("plan.csv") == northfield_csv and not app.has_unsaved()
}

fn saves_move_of(project: Str) -> Bool {
  var app = app_having_moved(project)
  carry_out(:plan, files(), edit app)
  not app.has_unsaved()
}

test "of two administrators who write at once, one succeeds and the other is refused" {
  (arm, drones) = simulate(
    only: [],
    () => tasks.all(() => saves_move_of("Surgical Arm"), () => saves_move_of("Drone Swarms")),
  )

  expect arm != drones
  expect file("plan.csv")
    == if arm {
      with_arm_moved
    } else {
      northfield_csv.replace("Swarms,Robotics", "Swarms,Digital Archives")
    }
}

test "moves aren't saved into a file that holds another plan, or none" {
  var app = app_having_moved("Surgical Arm")
  theirs = each(northfield_csv.replace("13000", "14000"), "shopping list")
  put_plan(theirs)
  carry_out(:plan, files(), edit app)
  expect file("plan.csv") == theirs and app.has_unsaved()
}

const northfield_with_notes = northfield_csv.replace("\n", ",note\n")

// Before and after the two steps, the file's units and figures are the same.
test "a withdrawn row keeps its notes through failed writes, though it was added again" {
  put_plan(northfield_with_notes)
  var app = App.new(northfield())
  withdraw(edit app, "Oral Histories")
  app.start_addition()
  submit(edit app, ["Oral Histories", "1", "7000", "2000", ""])
  Fs.failing_changes = [each(0..10)]
  carry_out(:plan, files(), edit app)
  Fs.failing_changes = []
  if each(true, false) {
    carry_out(:plan, files(), edit app)
    expect file("plan.csv") == northfield_with_notes.replace("7000,2000,,,note", "7000,2000,,,")
  }

  app.undo()
  app.undo()
  carry_out(:plan, files(), edit app)
  expect file("plan.csv") == northfield_with_notes and not app.has_unsaved()
}

test "notes that somebody else has changed are kept, in a withdrawn row too" {
  var app = App.new(northfield())
  withdraw(edit app, "Whale Song")
  put_plan(northfield_with_notes)
  carry_out(:plan, files(), edit app)
  put_plan(file("plan.csv").replace("4000,,,,note", "4000,,,,theirs"))
  app.undo()
  carry_out(:plan, files(), edit app)
  expect file("plan.csv") == northfield_with_notes.replace("4000,,,,note", "4000,,,,theirs")
}

test "a plan isn't written if it would then be read with another separator" {
  many = ";".repeat(20)
  theirs = "kind,name,parent,weight,request,minimum,ceiling,credits,n{many}\n"
    + "university,U,,,,,,9,;\nfaculty,F,U,1,,,,,;\nlab,L,F,1,,,,,;\nproject,P,L,1,5,,,,\n"
  put_plan(theirs)
  var app = App.new(plan_file.parse(theirs))
  withdraw(edit app, "P")
  carry_out(:plan, files(), edit app)
  expect file("plan.csv") == theirs and app.notice?.text.contains("wouldn't open again") == true
}
