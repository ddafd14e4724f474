import random
import ./plan { Serial, Unit }
import ./steps { Action }
import ./tree { Needs }
import ./testing/changes_model { changes_by_name, changes_in }
import ./testing/samples { Sketch, id_of, one_lab }
import ./testing/sessions { Session, pick_action, play }

test "a new project counts from 0, and a withdrawn one goes to 0" {
  before = Outcome.new(one_lab(10, "project,A,L,1,4,,,\nproject,B,L,1,3,,,\n"))
  after = Outcome.new(one_lab(10, "project,B,L,1,2,,,\nproject,C,L,1,9,,,\n"))
  expect between(before, after, [0, 1, 2, 4, none]) == Effect {
    gains: [3, 3, 3, -1, 8],
    winners: [Change { name: "C", was: none, now: 4, before: 0, after: 8 }],
    losers: [
      Change { name: "A", was: 3, now: none, before: 4, after: 0 },
      Change { name: "B", was: 4, now: 3, before: 3, after: 2 },
    ],
    total_before: 7,
    total_after: 10,
  }
}

test "a project that comes or goes with no award neither wins nor loses" {
  before = Outcome.new(one_lab(0, "project,A,L,1,4,,,\n"))
  after = Outcome.new(one_lab(0, "project,B,L,1,4,,,\n"))
  expect between(before, after, [0, 1, 2, none]).is_empty()
}

test "the net effect matches projects by name, ignoring case, and never with a lab" {
  opened = Outcome.new(one_lab(9, "project,École,L,1,9,,,\n"))
  now = Outcome.new(one_lab(9, "project,L,L,2,9,,,\nproject,éCOLE,L,1,9,,,\n"))
  effect = net(opened, now, [])
  expect (effect.winners + effect.losers).map(change => (change.label(), change.gain()))
    == [("L (new)", 6), ("éCOLE", -6)]
}

test "after any steps, the net effect is the difference between two fresh allocations" (
  sketch: Sketch,
) {
  play(sketch.plan(), sketch.seed, 16, pick_action, (edit session) => {
    (opened, now, effect) = (session.opened(), session.now(), session.net())
    expect changes_in(effect) == changes_by_name(session.plans())
    expect (effect.winners + effect.losers).sum(change => change.gain())
      == now.university.award - opened.university.award

    // Whatever names have changed hands, a row that was there all along is compared with itself.
    for id, unit in now.plan.units {
      was = opened.plan.units.find_where(each => each.serial == unit.serial) else continue
      expect effect.gains[id] == now.award(id) - opened.award(was)
    }
  })
}

fn a_and_b() -> Plan { one_lab(1_000, "project,A,L,1,1,,,\nproject,B,L,1,2,,,\n") }

// The net effect of steps such as "A>Z -B +C", which renames A, withdraws B and adds C. At first A
// has 1 credit and B has 2, and an added project gets 7.
fn net_of(script: Str) -> Text {
  var session = Session.new(a_and_b())
  for word in script.words() {
    plan = session.now().plan
    action: Action = if word.cut('>') is (was, some(name)) {
      :rename(id_of(plan, was), name)
    } else if word.strip_prefix("-") is some(name) {
      :withdraw(id_of(plan, name))
    } else {
      role = tree.Role.project(Needs { request: 7 })
      serial = 5 + session.history.size
      :add(plan.units.size, Unit { serial, name: word[1..], role, weight: 1, parent: 2 })
    }

    session.make(action)
  }

  effect = session.net()
  (effect.winners + effect.losers).map(change => "{change.label()} {change.gain()}").join(", ")
}

test "a renamed project is still itself in the net effect, whoever takes its old name" {
  expect net_of(each("A>Z", "A>a", "A>Z B>A Z>B", "L>A")) == ""
  expect net_of("A>Z +A") == "A (new) 7"
  expect net_of("-A B>A") == "A (withdrawn) -1"
  expect net_of("-A B>A +B") == "B (new) 7, A (withdrawn) -1"
  expect net_of("A>Z -Z") == "A (withdrawn) -1"
}

test "a project that's withdrawn and added again is the same one, though it's renamed as well" {
  expect net_of(each("-A +A A>Z", "A>Z -Z +Z")) == "Z 6"
  expect net_of(each("-A +Z Z>A", "A>Z -Z +A", "-A B>A A>B +A")) == "A 6"
  expect net_of("A>Z -Z +A +Z") == "A (new) 7, Z 6"
}

test "of the withdrawn projects that last had a name, the one withdrawn last comes back first" {
  expect net_of("A>Z -Z B>Z -Z +Z") == "Z 5, A (withdrawn) -1"
  expect net_of("B>Z -Z A>Z -Z +Z") == "Z 6, B (withdrawn) -2"
  expect net_of("A>Z -Z B>Z -Z +Z Z>Y +Z") == "Z 6, Y 5"

  // It may be one that was added in this session.
  expect net_of("A>Z -Z +Y Y>Z -Z +Z") == "Z (new) 7, A (withdrawn) -1"
}

// So few that a name is soon used again, often in another case.
const few_names: [Str] = ["A", "a", "B", "C", "D", "E"]

// A rename, an addition or a withdrawal, which may be refused. No two projects ask for the same.
fn pick_use_of_a_name(plan: Plan, serial: Serial, edit rng: random.Rng) -> Action {
  name = few_names[rng.below(few_names.size)]
  if plan.units.size == 3 or rng.below(3) == 0 {
    role = tree.Role.project(Needs { request: serial })
    return :add(plan.units.size, Unit { serial, name, role, weight: 1, parent: 2 })
  }

  id = Id(3 + rng.below(plan.units.size - 3))
  if rng.below(2) == 0 { :withdraw(id) } else { :rename(id, name) }
}

test "however names change hands, the net effect compares each project with itself" (seed: u64) {
  play(a_and_b(), seed, 40, pick_use_of_a_name, (edit session) => {
    expect changes_in(session.net()) == changes_by_name(session.plans())
  })
}

test "renaming a unit and renaming it straight back never changes the net effect, then or later" (
  seed: u64,
) {
  var roundabout = Session.new(a_and_b()), rng = random.new(~seed)
  play(a_and_b(), seed, 30, pick_use_of_a_name, (edit plain) => {
    (_, step, after) = plain.last()
    roundabout.make(step.action)

    id = Id(rng.below(after.plan.units.size))
    {
      roundabout.make(:rename(id, few_names[rng.below(few_names.size)]))
      roundabout.make(:rename(id, after.name(id)))
    } catch _ {}

    expect roundabout.net() == plain.net()
  })
}
