import tasks
import ./main { file, files, put_plan }
import ./testing/app_steps { move, select, submit, withdraw }
import ./testing/plan_texts { northfield_csv, with_arm_moved }
import ./testing/samples { northfield }

with main

fn app_having_moved(project: Str) -> App {
  var app = App.new(northfield())
  move(edit app, project, "Digital Archives")
  app
}

test "the saved statement lists all of the session's moves" {
  var app = app_having_moved("Surgical Arm")
  move(edit app, "Surgical Arm", "Astrophysics")
  carry_out(:replace_statement, files(), edit app)
  expect file("old.txt").contains("1. Moved Surgical Arm from Robotics to Digital Archives")
  expect file("old.txt").contains("2. Moved Surgical Arm from Digital Archives to Astrophysics")
}

test "a power cut leaves the old plan or the new one, and the new one if it was said to be saved" {
  var app = app_having_moved("Surgical Arm")
  Disk.power_loss_after = each(0..10)
  carry_out(:plan, files(), edit app)
  Disk.restart(each(0..10))
  expect file("plan.csv") == with_arm_moved
    or (file("plan.csv") == northfield_csv and app.has_unsaved())
}

test "a power cut leaves the old statement or the whole new one" {
  var app = app_having_moved("Surgical Arm")
  Disk.power_loss_after = each(0..10)
  carry_out(:replace_statement, files(), edit app)
  Disk.restart(each(0..10))
  expect file("old.txt") == statement.write(app.opened, app.outcome, app.history)
    or (file("old.txt") == "last year" and app.notice?.is_problem == true)
}

// One of these failures comes after the file has been replaced.
test "after a disk's failure, writing the moves again succeeds" {
  var app = app_having_moved("Surgical Arm")
  Fs.failing_changes = [each(0..10)]
  carry_out(:plan, files(), edit app)
  Fs.failing_changes = []
  carry_out(:plan, files(), edit app)
  Disk.restart(each(0..10))
  expect file("plan.csv") == with_arm_moved and not app.has_unsaved()
}

test "a move that's undone after a failed write isn't left in the file unnoticed" {
  var app = app_having_moved("Surgical Arm")
  Fs.failing_changes = [each(0..10)]
  carry_out(:plan, files(), edit app)
  Fs.failing_changes = []
  app.undo()
  expect file("plan.csv") == northfield_csv or app.has_unsaved()
  carry_out(:plan, files(), edit app)
  expect file("plan.csv") == northfield_csv and not app.has_unsaved()
}

fn saves_move_of(project: Str) -> Bool {
  var app = app_having_moved(project)
  carry_out(:plan, files(), edit app)
  not app.has_unsaved()
}

test "of two administrators who write at once, one succeeds and the other is refused" {
  (arm, drones) = simulate(
    only: [],
    () => tasks.all(() => saves_move_of("Surgical Arm"), () => saves_move_of("Drone Swarms")),
  )

  expect arm != drones
  expect file("plan.csv")
    == if arm {
      with_arm_moved
    } else {
      northfield_csv.replace("Swarms,Robotics", "Swarms,Digital Archives")
    }
}

test "moves aren't saved into a file that holds another plan, or none" {
  var app = app_having_moved("Surgical Arm")
  theirs = each(northfield_csv.replace("13000", "14000"), "shopping list")
  put_plan(theirs)
  carry_out(:plan, files(), edit app)
  expect file("plan.csv") == theirs and app.has_unsaved()
}

const with_notes = northfield_csv.replace("\n", ",note\n")

// Before and after the two steps, the file's units and figures are the same.
test "a withdrawn row keeps its notes through failed writes, though it was added again" {
  put_plan(with_notes)
  var app = App.new(northfield())
  withdraw(edit app, "Oral Histories")
  app.start_addition()
  submit(edit app, ["Oral Histories", "1", "7000", "2000", ""])
  Fs.failing_changes = [each(0..10)]
  carry_out(:plan, files(), edit app)
  Fs.failing_changes = []
  if each(true, false) {
    carry_out(:plan, files(), edit app)
    expect file("plan.csv") == with_notes.replace("7000,2000,,,note", "7000,2000,,,")
  }

  app.undo()
  app.undo()
  carry_out(:plan, files(), edit app)
  expect file("plan.csv") == with_notes and not app.has_unsaved()
}

test "notes that somebody else has changed are kept, in a withdrawn row too" {
  var app = App.new(northfield())
  withdraw(edit app, "Whale Song")
  put_plan(with_notes)
  carry_out(:plan, files(), edit app)
  put_plan(file("plan.csv").replace("4000,,,,note", "4000,,,,theirs"))
  app.undo()
  carry_out(:plan, files(), edit app)
  expect file("plan.csv") == with_notes.replace("4000,,,,note", "4000,,,,theirs")
}

test "a plan isn't written if it would then be read with another separator" {
  many = ";".repeat(20)
  theirs = "kind,name,parent,weight,request,minimum,ceiling,credits,n{many}\n"
    + "university,U,,,,,,9,;\nfaculty,F,U,1,,,,,;\nlab,L,F,1,,,,,;\nproject,P,L,1,5,,,,\n"
  put_plan(theirs)
  var app = App.new(plan_file.parse(theirs))
  withdraw(edit app, "P")
  carry_out(:plan, files(), edit app)
  expect file("plan.csv") == theirs and app.notice?.text.contains("wouldn't open again") == true
}

test "the statement has every step and then the net effect, though the plan was written between" {
  var app = App.new(northfield())
  select(edit app, "Digital Archives")
  app.start_addition()
  submit(edit app, ["Folk Songs", "1", "10000", "", ""])
  carry_out(:plan, files(), edit app)
  select(edit app, "Humanities")
  app.start_edit()
  submit(edit app, ["2"])
  carry_out(:replace_statement, files(), edit app)
  expect file("old.txt").ends_with("""
    STEPS IN THIS SESSION

    1. Added Folk Songs to Digital Archives (weight 1, request 10,000)
      Folk Songs (new)  +8,000       0  →   8,000
      Dark Matter Map   -4,550  36,800  →  32,250
      Drone Swarms      -3,200  18,200  →  15,000
      Pulsar Timing       -250  11,000  →  10,750

    2. Edited Humanities (weight 1 → 2)
      Folk Songs       +2,000   8,000  →  10,000
      Dark Matter Map    -900  32,250  →  31,350
      Drone Swarms       -800  15,000  →  14,200
      Pulsar Timing      -300  10,750  →  10,450

    NET EFFECT

    Against the plan as it was opened
      Folk Songs (new)  +10,000       0  →  10,000
      Dark Matter Map    -5,450  36,800  →  31,350
      Drone Swarms       -4,000  18,200  →  14,200
      Pulsar Timing        -550  11,000  →  10,450

    """)
}
