// The net effect: what it shows, and which project it takes for which.
import random
import ./effects { net }
import ./main { run_typing }
import ./outcome { Outcome }
import ./plan { Plan }
import ./plan_file
import ./statement
import ./steps { Action }
import ./tree { Id, Needs }
import ./unit { Serial, Unit }
import ./testing/changes_model { changes_by_name, changes_in }
import ./testing/desk { Desk, panel_text, small_desk_on }
import ./testing/keys { clear, down, end, escape, tab }
import ./testing/plan_texts { three_with_notes }
import ./testing/samples { Sketch, id_of, one_lab }
import ./testing/sessions { Session, pick_action, play }

test "n shows what several steps come to, in the panel and the tree, and l shows the last" {
  var desk = small_desk_on("Digital Archives")
  _ = desk.press("aFolk Songs{tab}1{tab}10000\r")
  desk.select("Humanities")
  _ = desk.press("e{clear}2\r{down}")
  expect panel_text(desk.press("l"))
    .contains("+2,000 Folk Songs -900 Dark Matter Map -800 Drone Swarms -300 Pulsar Timing")

  for keys in ["n", end] {
    expect panel_text(desk.press(keys)).contains(
      "+10,000 Folk Songs (new) -5,450 Dark Matter Map -4,000 Drone Swarms -550 Pulsar Timing"
    )
  }

  expect desk.press("").contains(" 10,000 +10,000")
  hidden = desk.press("n")
  expect hidden.contains("Folk Songs (project") and hidden.contains(" 10,000 +2,000")
  _ = desk.press("x\r")
  expect desk.press("n").contains("No project's award changes.")
}

test "the net effect isn't left on the screen once it's out of date" {
  var desk = small_desk_on("Battery Search")
  expect desk.press("n").contains("No project's award changes.")
  expect desk.press("x\r").contains("Withdrew") and desk.press("n").contains("Net effect")
  expect not desk.press("u").contains("Net effect") and desk.app.shown_effect() is none
}

test "l takes the net effect's place, and it doesn't come back after a canceled step" with main {
  var desk = small_desk_on("Whale Song")
  groups: [Str] = ["m\rn", "l", "n", "e", escape]
  for at, title in [
    "Net effect",
    "Moved Whale Song from Marine Biology to Astrophysics",
    "Net effect",
    "Edit Whale Song",
    "Whale Song (project, asks for 13,000)",
  ] {
    expect panel_text(desk.press(groups[at])).starts_with(title)
  }

  expect run_typing([down.repeat(4), groups.join(""), "qd"]) == 0
  expect Log.lines == ["Not saved: the move of Whale Song (project) to Astrophysics"]
}

test "a project that's withdrawn and added again is the same one in the net effect" {
  var desk = Desk.on(plan_file.parse(three_with_notes), (80, 24))
  _ = desk.press("{down.repeat(3)}x\raA{tab}1{tab}10\r")
  expect ["A", "B", "C"].map(name => desk.award(name)) == [3, 4, 3]
  expect panel_text(desk.press("n")).contains("1 winner 1 loser +1 B -1 A ╰")
}

// The net effect on the screen, and in the statement, each as one line.
fn Desk.net_effects(edit self) -> (Text, Text) {
  shown =
    panel_text(@press("n")).trim_prefix("Net effect since the plan was opened ").cut_text(" ╰")
  text = statement.write(@app.opened, @app.outcome, @app.history)
  (_, some(written)) = text.cut_text("as it was opened\n") else panic("it has a net effect")
  (shown.0, written.words().list().join(" "))
}

test "a new project and a withdrawn one share a line while they have one name" {
  var desk = small_desk_on("Whale Song")
  _ = desk.press("x\raKelp{tab}1{tab}2000\rr{clear}Whale Song\r")
  expect desk.net_effects()
    == (
      "1 winner 1 loser +11,000 Dark Matter Map -11,000 Whale Song",
      "Dark Matter Map +11,000 36,800 → 47,800 Whale Song -11,000 13,000 → 2,000",
    )
}

test "a new project that borrows a withdrawn one's name for a while doesn't become that one" {
  var desk = Desk.new((100, 24))
  desk.select("Whale Song")
  _ = desk.press("x\raKelp{tab}1{tab}2000\rr{clear}Whale Song\rr{clear}Kelp\r")
  expect desk.net_effects()
    == (
      "2 winners 1 loser +11,000 Dark Matter Map -13,000 Whale Song (withdrawn) +2,000 Kelp (new)",
      "Dark Matter Map +11,000 36,800 → 47,800 Kelp (new) +2,000 0 → 2,000 Whale Song (withdrawn) -13,000 13,000 → 0",
    )

  _ = desk.press("aWhale Song{tab}1{tab}13000\r")
  expect desk.net_effects()
    == (
      "1 winner 1 loser +2,000 Kelp (new) -2,000 Dark Matter Map",
      "Kelp (new) +2,000 0 → 2,000 Dark Matter Map -2,000 36,800 → 34,800",
    )
}

test "a withdrawn project comes back under its last name, though another has borrowed it since" {
  var desk = small_desk_on("Whale Song")
  _ = desk.press("r{clear}Reef\rx\r")
  _ = desk.press("r{clear}Reef\rr{clear}Coral Genomes\raReef{tab}1{tab}13000\r")
  expect desk.app.history.size == 5
  expect desk.net_effects() == ("No project's award changes.", "No project's award changed.")
}

test "the net effect matches projects by name, ignoring case, and never with a lab" {
  opened = Outcome.new(one_lab(9, "project,École,L,1,9,,,\n"))
  now = Outcome.new(one_lab(9, "project,L,L,2,9,,,\nproject,éCOLE,L,1,9,,,\n"))
  effect = net(opened, now, [])
  expect (effect.winners + effect.losers).map(change => (change.label(), change.gain()))
    == [("L (new)", 6), ("éCOLE", -6)]
}

fn a_and_b() -> Plan { one_lab(1_000, "project,A,L,1,1,,,\nproject,B,L,1,2,,,\n") }

// The net effect of steps such as "A>Z -B +C", which renames A, withdraws B and adds C. At first A
// has 1 credit and B has 2, and an added project gets 7.
fn net_of(script: Str) -> Text {
  var session = Session.new(a_and_b())
  for word in script.words() {
    plan = session.now().plan
    action: Action = if word.cut('>') is (was, some(name)) {
      :rename(id_of(plan, was), name)
    } else if word.strip_prefix("-") is some(name) {
      :withdraw(id_of(plan, name))
    } else {
      role = tree.Role.project(Needs { request: 7 })
      serial = 5 + session.history.size
      :add(plan.units.size, Unit { serial, name: word[1..], role, weight: 1, parent: 2 })
    }

    session.make(action)
  }

  effect = session.net()
  (effect.winners + effect.losers).map(change => "{change.label()} {change.gain()}").join(", ")
}

test "a renamed project is still itself in the net effect, whoever takes its old name" {
  expect net_of(each("A>Z", "A>a", "A>Z B>A Z>B", "L>A")) == ""
  expect net_of("A>Z +A") == "A (new) 7"
  expect net_of("-A B>A") == "A (withdrawn) -1"
  expect net_of("-A B>A +B") == "B (new) 7, A (withdrawn) -1"
  expect net_of("A>Z -Z") == "A (withdrawn) -1"
}

test "a project that's withdrawn and added again is the same one, though it's renamed as well" {
  expect net_of(each("-A +A A>Z", "A>Z -Z +Z")) == "Z 6"
  expect net_of(each("-A +Z Z>A", "A>Z -Z +A", "-A B>A A>B +A")) == "A 6"
  expect net_of("A>Z -Z +A +Z") == "A (new) 7, Z 6"
}

test "of the withdrawn projects that last had a name, the one withdrawn last comes back first" {
  expect net_of("A>Z -Z B>Z -Z +Z") == "Z 5, A (withdrawn) -1"
  expect net_of("B>Z -Z A>Z -Z +Z") == "Z 6, B (withdrawn) -2"
  expect net_of("A>Z -Z B>Z -Z +Z Z>Y +Z") == "Z 6, Y 5"

  // It may be one that was added in this session.
  expect net_of("A>Z -Z +Y Y>Z -Z +Z") == "Z (new) 7, A (withdrawn) -1"
}

test "after any steps, the net effect is the difference between two fresh allocations" (
  sketch: Sketch,
) {
  play(sketch.plan(), sketch.seed, 16, pick_action, (edit session) => {
    (opened, now, effect) = (session.opened(), session.now(), session.net())
    expect changes_in(effect) == changes_by_name(session.plans())
    expect (effect.winners + effect.losers).sum(change => change.gain())
      == now.university.award - opened.university.award

    // Whatever names have changed hands, a row that was there all along is compared with itself.
    for id, unit in now.plan.units {
      was = opened.plan.units.find_where(each => each.serial == unit.serial) else continue
      expect effect.gains[id] == now.award(id) - opened.award(was)
    }
  })
}

// So few that a name is soon used again, often in another case.
const few_names: [Str] = ["A", "a", "B", "C", "D", "E"]

// A rename, an addition or a withdrawal, which may be refused. No two projects ask for the same.
fn pick_use_of_a_name(plan: Plan, serial: Serial, edit rng: random.Rng) -> Action {
  name = few_names[rng.below(few_names.size)]
  if plan.units.size == 3 or rng.below(3) == 0 {
    role = tree.Role.project(Needs { request: serial })
    return :add(plan.units.size, Unit { serial, name, role, weight: 1, parent: 2 })
  }

  id = Id(3 + rng.below(plan.units.size - 3))
  if rng.below(2) == 0 { :withdraw(id) } else { :rename(id, name) }
}

test "however names change hands, the net effect compares each project with itself" (seed: u64) {
  play(a_and_b(), seed, 40, pick_use_of_a_name, (edit session) => {
    expect changes_in(session.net()) == changes_by_name(session.plans())
  })
}

test "renaming a unit and renaming it straight back never changes the net effect, then or later" (
  seed: u64,
) {
  var roundabout = Session.new(a_and_b()), rng = random.new(~seed)
  play(a_and_b(), seed, 30, pick_use_of_a_name, (edit plain) => {
    (_, step, after) = plain.last()
    roundabout.make(step.action)

    id = Id(rng.below(after.plan.units.size))
    {
      roundabout.make(:rename(id, few_names[rng.below(few_names.size)]))
      roundabout.make(:rename(id, after.name(id)))
    } catch _ {}

    expect roundabout.net() == plain.net()
  })
}
