import ./app { App }
import ./main { file, files, run_typing }
import ./plan { Plan }
import ./plan_file
import ./saving { carry_out }
import ./steps { Action }
import ./tree { Needs }
import ./unit { Unit }
import ./testing/app_steps { move, select, submit }
import ./testing/keys { clear, move_arm, up }
import ./testing/plan_texts { header, northfield_csv }
import ./testing/samples { Sketch, accounts_in, id_of, northfield, one_lab, two_labs }
import ./testing/sessions { Session }

with main

test "a whole statement" {
  outcome = Outcome.new(one_lab(100, "project,P,L,1,90,,,\nproject,Q,L,3,5,,,\n"))
  expect write(outcome, outcome, []) == """
    AWARD STATEMENT
    U

    Available  100
    Requested   95
    Awarded     95
    Kept back    5

    {method}

    AWARDS

             Request  Award
    U             95     95
    └ F           95     95
      └ L         95     95
        ├ P       90     90
        └ Q        5      5

    EXPLANATIONS

    U (university)
         100  to divide
          -5  kept back, as no project can accept more
      =   95  awarded, all that was asked for
      Unused in U: 5 from F → 5 kept back

    F (faculty)
         100  by weight, 1 of 1 parts of the 100 for U
          -5  passed on, as nothing inside can accept more
      =   95  awarded, all that was asked for
      Unused in F: 5 from L → 5 up to U

    L (lab)
         100  by weight, 1 of 1 parts of the 100 for F
          -5  passed on, as nothing inside can accept more
      =   95  awarded, all that was asked for
      Unused in L: 70 from Q → 65 to P, 5 up to F

    P (project, asks for 90)
          25  by weight, 1 of 4 parts of the 100 for L
         +65  unused by other projects in its lab
      =   90  awarded, all that was asked for

    Q (project, asks for 5)
          75  by weight, 3 of 4 parts of the 100 for L
         -70  passed on, as it wasn't asked for
      =    5  awarded, all that was asked for

    """
}

fn statement_after(plan: Plan, actions: [Action]) -> Text {
  var session = Session.new(plan)
  for action in actions { session.make(action) }
  write(session.opened(), session.now(), session.history)
}

test "each move is listed with its winners and losers" {
  plan = northfield()
  text = statement_after(plan, [
    :move(id_of(plan, "Surgical Arm"), id_of(plan, "Digital Archives")),
    :move(id_of(plan, "Coral Genomes"), id_of(plan, "Materials")),
  ])
  expect text.contains("""
    1. Moved Surgical Arm from Robotics to Digital Archives
      Drone Swarms     +5,800  18,200  →  24,000
      Dark Matter Map  -4,550  36,800  →  32,250
      Oral Histories   -1,000   7,000  →   6,000
      Pulsar Timing      -250  11,000  →  10,750

    2. Moved Coral Genomes from Marine Biology to Materials
    """)
}

data DrawnProject { lab: u8, weight: u8, request: u16, minimum: u8, room: u16? }

fn figure(line: Str) -> Int? {
  (try line.trim_chars(ascii_set(" =")).words().first()).replace(",", "").to_int()
}

test "every project's printed figures add up to its printed award" (
  projects: List<DrawnProject>,
  spare: u16,
) {
  credits = projects.sum(project => project.minimum) + spare
  var text = "{header}university,U,,,,,,{credits}\nfaculty,F0,U,2,,,,\nfaculty,F1,U,3,,,,\n"
  for lab in 0..5 { text.add("lab,L{lab},F{lab % 2},{lab + 1},,,,\n") }
  for number, p in projects {
    ceiling = if p.room is some(room) { "{Int(p.minimum) + room}" } else { "" }
    text.add(
      "project,P{number},L{p.lab % 5},{Int(p.weight) + 1},{p.request},{p.minimum},{ceiling},\n"
    )
  }

  outcome = Outcome.new(plan_file.parse(text))
  entries = write(outcome, outcome, []).split_text("\n\n").map(each => Text(each))
  for number in 0..projects.size {
    [own] =
      entries.filter(each => each.starts_with("P{number} (project")) else panic("one entry each")
    figures = own.lines()[1..].map(line => figure(line) else panic("a line begins with a figure"))
    award = outcome.award(id_of(outcome.plan, "P{number}"))
    expect figures[..figures.size - 1].sum() == award and figures.last() == award
  }
}

test "in any plan, each unit has one line of the table and one entry, with its own figures" (
  sketch: Sketch,
) {
  outcome = Outcome.new(sketch.plan())
  sections = write(outcome, outcome, []).split_text("\n\n").map(each => Text(each))
  table_at = sections.find("AWARDS") else panic("there's a table")
  lines = sections[table_at + 1].lines()[1..]
  entries = sections[table_at + 3..]
  expect lines.size == outcome.plan.units.size and entries.size == outcome.plan.units.size

  for position, account in accounts_in(outcome.university) {
    unit = outcome.plan.units[account.node.id]
    expect lines[position].words().list().last_items(3).join(" ")
      == "{unit.name} {account.node.requested.with_commas()} {account.award.with_commas()}"
    expect entries[position].starts_with("{unit.name} ({unit.role.kind().name}")

    figures = entries[position].lines()[1..].filter_map(line => figure(line))
    expect figures[..figures.size - 1].sum() == account.award and figures.last() == account.award
  }
}

test "a move that changes no award says so" {
  expect statement_after(two_labs(), [:move(4, 3)]).ends_with(
    "1. Moved P from L to M\n  No project's award changed.\n"
      + "\nNET EFFECT\n\nAgainst the plan as it was opened\n  No project's award changed.\n"
  )
}

test "the totals tell apart what's available, requested, awarded and kept back" {
  credits = each(20, 100)
  lines = totals(Outcome.new(one_lab(credits, "project,P,L,1,90,,30,\n"))).lines()
  expect lines.map(line => line.words().list().join(" ")) == [
    "Available {credits}",
    "Requested 90",
    "Awarded {min(credits, 30)}",
    "Kept back {max(credits - 30, 0)}",
  ]
}

test "each step is listed with its old and new figures, and any change in the total" {
  newcomer = Unit {
    serial: 4,
    name: "Q",
    role: :project(Needs { request: 5, minimum: 2 }),
    weight: 1,
    parent: 2,
  }

  actions: List<Action> = [
    :set_figures(3, 4, :project(Needs { request: 9_000 })),
    :add(4, newcomer),
    :withdraw(3),
    :set_credits(3),
  ]

  text = statement_after(one_lab(10, "project,P,L,1,9000,,6,\n"), actions)
  (awards, some(listed)) = text.cut_text("STEPS IN THIS SESSION\n\n") else panic("it has steps")
  expect not awards.words().has("P")
  expect listed == """
    1. Edited P (weight 1 → 4, ceiling 6 → none)
      P  +4  6  →  10
      The total awarded rose by 4, from 6 to 10.

    2. Added Q to L (weight 1, request 5, minimum 2)
      Q (new)  +2   0  →  2
      P        -2  10  →  8

    3. Withdrew P from L (weight 4, request 9,000)
      Q              +3  2  →  5
      P (withdrawn)  -8  8  →  0
      The total awarded fell by 5, from 10 to 5.

    4. Edited U (credits 10 → 3)
      Q  -2  5  →  3
      The total awarded fell by 2, from 5 to 3.

    NET EFFECT

    Against the plan as it was opened
      Q (new)        +3  0  →  3
      P (withdrawn)  -6  6  →  0
      The total awarded fell by 3, from 6 to 3.

    """
}

test "s saves a statement of the tree as it now is" {
  expect run_typing([move_arm, "s", "qd"]) == 0
  expect file("award-statement.txt")
    .contains("Moved Surgical Arm from Robotics to Digital Archives")
  expect file("award-statement.txt").contains("=   24,000  awarded, 6,000 short")
  expect file("plan.csv") == northfield_csv
}

test "the statement has the new names, but earlier steps keep their words" {
  renames = "r{clear}Robot Surgery\r{up}r{clear}Archives\r"
  expect run_typing([move_arm, renames, "s", "qd"]) == 0
  (awards, some(steps)) =
    file("award-statement.txt").cut_text("STEPS IN THIS SESSION\n\n") else panic("it has steps")
  expect awards.contains("Robot Surgery (project") and awards.contains("Archives (lab)")
  expect not awards.contains("Surgical Arm") and not awards.contains("Digital")
  changes = """
      Drone Swarms     +5,800  18,200  →  24,000
      Dark Matter Map  -4,550  36,800  →  32,250
      Oral Histories   -1,000   7,000  →   6,000
      Pulsar Timing      -250  11,000  →  10,750
    """
  expect steps == """
    1. Moved Surgical Arm from Robotics to Digital Archives
    {changes}

    2. Renamed Surgical Arm to Robot Surgery
      No project's award changed.

    3. Renamed Digital Archives to Archives
      No project's award changed.

    NET EFFECT

    Against the plan as it was opened
    {changes}

    """
}

test "the saved statement lists all of the session's moves" {
  var app = App.new(northfield())
  move(edit app, "Surgical Arm", "Digital Archives")
  move(edit app, "Surgical Arm", "Astrophysics")
  carry_out(:replace_statement, files(), edit app)
  expect file("old.txt").contains("1. Moved Surgical Arm from Robotics to Digital Archives")
  expect file("old.txt").contains("2. Moved Surgical Arm from Digital Archives to Astrophysics")
}

test "the statement has every step and then the net effect, though the plan was written between" {
  var app = App.new(northfield())
  select(edit app, "Digital Archives")
  app.start_addition()
  submit(edit app, ["Folk Songs", "1", "10000", "", ""])
  carry_out(:plan, files(), edit app)
  select(edit app, "Humanities")
  app.start_edit()
  submit(edit app, ["2"])
  carry_out(:replace_statement, files(), edit app)
  expect file("old.txt").ends_with("""
    STEPS IN THIS SESSION

    1. Added Folk Songs to Digital Archives (weight 1, request 10,000)
      Folk Songs (new)  +8,000       0  →   8,000
      Dark Matter Map   -4,550  36,800  →  32,250
      Drone Swarms      -3,200  18,200  →  15,000
      Pulsar Timing       -250  11,000  →  10,750

    2. Edited Humanities (weight 1 → 2)
      Folk Songs       +2,000   8,000  →  10,000
      Dark Matter Map    -900  32,250  →  31,350
      Drone Swarms       -800  15,000  →  14,200
      Pulsar Timing      -300  10,750  →  10,450

    NET EFFECT

    Against the plan as it was opened
      Folk Songs (new)  +10,000       0  →  10,000
      Dark Matter Map    -5,450  36,800  →  31,350
      Drone Swarms       -4,000  18,200  →  14,200
      Pulsar Timing        -550  11,000  →  10,450

    """)
}
