import system { FakeDisk }
import tasks
import ./forms { Field }
import ./testing/plan_texts { northfield_csv }
import ./testing/samples { id_of, northfield }

fn disk_with_files() -> FakeDisk {
  var disk = FakeDisk.new()
  disk.files["plan.csv"] = copy northfield_csv.bytes
  disk.files["old.txt"] = copy "last year".bytes
  disk
}

with Fs, Disk, FileInfo, FileControl = disk_with_files()

fn files() -> Files { Files { plan: "plan.csv", statement: "old.txt" } }

fn file(name: Str) -> Text { Fs.files[name].utf8_lossy() }

// Moves a project to the first other lab, which for these tests is Marine Biology.
fn app_having_moved(project: Str) -> App {
  var app = App.new(northfield())
  id = id_of(app.outcome.plan, project)
  app.select_row(app.rows.find_where(row => row.id == id) else panic("it has a row"))
  app.start_move()
  app.confirm()
  app
}

const with_arm_moved = northfield_csv.replace("Arm,Robotics", "Arm,Marine Biology")

test "the saved statement lists all of the session's moves" {
  var app = app_having_moved("Surgical Arm")
  app.start_move()
  app.confirm()
  carry_out(:replace_statement, files(), edit app)
  expect file("old.txt").contains("1. Moved Surgical Arm from Robotics to Marine Biology")
  expect file("old.txt").contains("2. Moved Surgical Arm from Marine Biology to Astrophysics")
}

test "a power cut leaves the old plan or the new one, and the new one if it was said to be saved" {
  var app = app_having_moved("Surgical Arm")
  Disk.power_loss_after = each(0..10)
  carry_out(:plan, files(), edit app)
  Disk.restart(each(0..10))
  expect file("plan.csv") == with_arm_moved
    or (file("plan.csv") == northfield_csv and app.has_unsaved())
}

test "a power cut leaves the old statement or the whole new one" {
  var app = app_having_moved("Surgical Arm")
  Disk.power_loss_after = each(0..10)
  carry_out(:replace_statement, files(), edit app)
  Disk.restart(each(0..10))
  expect file("old.txt") == statement.write(app.opened, app.outcome, app.history)
    or (file("old.txt") == "last year" and app.notice?.is_problem == true)
}

// One of these failures comes after the file has been replaced.
test "after a disk's failure, writing the moves again succeeds" {
  var app = app_having_moved("Surgical Arm")
  Fs.failing_changes = [each(0..10)]
  carry_out(:plan, files(), edit app)
  Fs.failing_changes = []
  carry_out(:plan, files(), edit app)
  Disk.restart(each(0..10))
  expect file("plan.csv") == with_arm_moved and not app.has_unsaved()
}

test "a move that's undone after a failed write isn't left in the file unnoticed" {
  var app = app_having_moved("Surgical Arm")
  Fs.failing_changes = [each(0..10)]
  carry_out(:plan, files(), edit app)
  Fs.failing_changes = []
  app.undo()
  expect file("plan.csv") == northfield_csv or app.has_unsaved()
  carry_out(:plan, files(), edit app)
  expect file("plan.csv") == northfield_csv and not app.has_unsaved()
}

fn saves_move_of(project: Str) -> Bool {
  var app = app_having_moved(project)
  carry_out(:plan, files(), edit app)
  not app.has_unsaved()
}

test "of two administrators who write at once, one succeeds and the other is refused" {
  (arm, drones) = simulate(
    only: [],
    () => tasks.all(() => saves_move_of("Surgical Arm"), () => saves_move_of("Drone Swarms")),
  )

  expect arm != drones
  expect file("plan.csv")
    == if arm {
      with_arm_moved
    } else {
      northfield_csv.replace("Swarms,Robotics", "Swarms,Marine Biology")
    }
}

test "moves aren't saved into a file that holds another plan, or none" {
  var app = app_having_moved("Surgical Arm")
  theirs = each(northfield_csv.replace("13000", "14000"), "shopping list")
  Fs.files["plan.csv"] = copy theirs.bytes
  carry_out(:plan, files(), edit app)
  expect file("plan.csv") == theirs and app.has_unsaved()
}

fn select(edit app: App, name: Str) {
  app.select_row(
    app.rows.find_where(row => app.outcome.name(row.id) == name) else panic("it has a row")
  )
}

fn add(edit app: App, typed: [Str]) {
  app.start_addition()
  form = app.panel.form() else panic("a lab or a project is selected")
  app.retype(List.filled_by(5, at => Field { ..form.fields[at], text: typed[at] }))
  app.confirm()
}

const with_notes = northfield_csv.replace("\n", ",note\n")

// Before and after the two steps, the file's units and figures are the same.
test "a withdrawn row keeps its notes through failed writes, though it was added again" {
  Fs.files["plan.csv"] = copy with_notes.bytes
  var app = App.new(northfield())
  select(edit app, "Oral Histories")
  app.start_withdrawal()
  app.confirm()
  add(edit app, ["Oral Histories", "1", "7000", "2000", ""])
  Fs.failing_changes = [each(0..10)]
  carry_out(:plan, files(), edit app)
  Fs.failing_changes = []
  if each(true, false) {
    carry_out(:plan, files(), edit app)
    expect file("plan.csv") == with_notes.replace("7000,2000,,,note", "7000,2000,,,")
  }

  app.undo()
  app.undo()
  carry_out(:plan, files(), edit app)
  expect file("plan.csv") == with_notes and not app.has_unsaved()
}

test "notes that somebody else has changed are kept, in a withdrawn row too" {
  var app = App.new(northfield())
  select(edit app, "Whale Song")
  app.start_withdrawal()
  app.confirm()
  Fs.files["plan.csv"] = copy with_notes.bytes
  carry_out(:plan, files(), edit app)
  Fs.files["plan.csv"] = copy file("plan.csv").replace("4000,,,,note", "4000,,,,theirs").bytes
  app.undo()
  carry_out(:plan, files(), edit app)
  expect file("plan.csv") == with_notes.replace("4000,,,,note", "4000,,,,theirs")
}

test "a plan isn't written if it would then be read with another separator" {
  many = ";".repeat(20)
  theirs = "kind,name,parent,weight,request,minimum,ceiling,credits,n{many}\n"
    + "university,U,,,,,,9,;\nfaculty,F,U,1,,,,,;\nlab,L,F,1,,,,,;\nproject,P,L,1,5,,,,\n"
  Fs.files["plan.csv"] = copy theirs.bytes
  var app = App.new(plan_file.parse(theirs))
  select(edit app, "P")
  app.start_withdrawal()
  app.confirm()
  carry_out(:plan, files(), edit app)
  expect file("plan.csv") == theirs and app.notice?.text.contains("wouldn't open again") == true
}

test "the statement has every step and then the net effect, though the plan was written between" {
  var app = App.new(northfield())
  select(edit app, "Digital Archives")
  add(edit app, ["Folk Songs", "1", "10000", "", ""])
  carry_out(:plan, files(), edit app)
  select(edit app, "Humanities")
  app.start_edit()
  app.retype([Field { column: "weight", text: "2" }])
  app.confirm()
  carry_out(:replace_statement, files(), edit app)
  expect file("old.txt").ends_with("""
    STEPS IN THIS SESSION

    1. Added Folk Songs to Digital Archives (weight 1, request 10,000)
      Folk Songs (new)  +8,000       0  →   8,000
      Dark Matter Map   -4,550  36,800  →  32,250
      Drone Swarms      -3,200  18,200  →  15,000
      Pulsar Timing       -250  11,000  →  10,750

    2. Edited Humanities (weight 1 → 2)
      Folk Songs       +2,000   8,000  →  10,000
      Dark Matter Map    -900  32,250  →  31,350
      Drone Swarms       -800  15,000  →  14,200
      Pulsar Timing      -300  10,750  →  10,450

    NET EFFECT

    Against the plan as it was opened
      Folk Songs (new)  +10,000       0  →  10,000
      Dark Matter Map    -5,450  36,800  →  31,350
      Drone Swarms       -4,000  18,200  →  14,200
      Pulsar Timing        -550  11,000  →  10,450

    """)
}
