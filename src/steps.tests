import random
import ./effects { Change }
import ./growth { accounts_for }
import ./unit { Serial }
import ./testing/changes_model { changes_by_name, changes_in }
import ./testing/samples { Sketch, accounts_in, id_of, northfield }
import ./testing/sessions { pick_action, pick_move, play }

fn move_in_northfield(unit: Str, to: Str) -> (Outcome, Step) {
  plan = northfield()
  make(Outcome.new(plan), :move(id_of(plan, unit), id_of(plan, to)))
}

fn named(changes: [Change]) -> Text {
  changes.map(change => "{change.name} {change.gain()}").join(", ")
}

test "a project that moves beside unused credit takes it from distant relatives" {
  // Digital Archives keeps its 8,000. Engineering then has 40,000, of which Robotics gets 24,000.
  // Astrophysics falls to 43,000, which is split 3 to 1.
  (after, move) = move_in_northfield("Surgical Arm", "Digital Archives")
  expect named(move.effect.winners) == "Drone Swarms 5800"
  expect named(move.effect.losers)
    == "Dark Matter Map -4550, Oral Histories -1000, Pulsar Timing -250"
  expect move.effect.gains[id_of(after.plan, "Humanities")] == 8_000
}

test "a lab takes its projects and its weight with it" {
  // Humanities' 20,000 is split 2 to 1. Science can use only 17,000, and passes on 43,000, of which
  // Engineering can accept 18,000.
  (_, move) = move_in_northfield("Astrophysics", "Humanities")
  expect named(move.effect.winners) == "Drone Swarms 11800, Surgical Arm 3000"
  expect named(move.effect.losers) == "Dark Matter Map -12050, Pulsar Timing -2750"
  expect move.phrase.subject == "Astrophysics from Science to Humanities"
}

// Every unit's award, by its id, for a plan that's made afresh from these units.
fn fresh_awards(plan: Plan, units: [Unit]) -> List<Int> {
  university = accounts_for(Plan.new(plan.credits, units, plan.university))
  accounts_in(university).sorted_by(account => account.node.id).map(account => account.award)
}

test "in any plan, a move lists the difference between two fresh allocations, and can be undone" (
  sketch: Sketch,
) {
  var before = Outcome.new(sketch.plan()), rng = random.new(sketch.seed)
  for _ in 0..8 {
    (unit, to) = pick_move(before.plan, edit rng) else return
    var units = copy before.plan.units
    was = fresh_awards(before.plan, units)
    units[unit].parent = to
    now = fresh_awards(before.plan, units)

    var changes = List<Change>()
    for id, each in units {
      if each.role is :project(_) {
        changes.push(Change { name: each.name, was: id, now: id, before: was[id], after: now[id] })
      }
    }

    changes.sort_by(change => -(change.after - change.before).abs())
    (after, move) = make(before, :move(unit, to))
    expect move.effect.winners == changes.filter(change => change.after > change.before)
    expect move.effect.losers == changes.filter(change => change.after < change.before)
    expect (move.effect.winners + move.effect.losers).sum(change => change.gain()) == 0
    expect move.effect.gains == List.filled_by(units.size, id => now[id] - was[id])
    expect after.plan.units == units and move.undo(after) == before
    before = after
  }
}

test "in any plan, a step of any kind lists the real changes, and can be undone" (sketch: Sketch) {
  play(sketch.plan(), sketch.seed, 8, pick_action, (edit session) => {
    (before, step, after) = session.last()
    expect changes_in(step.effect) == changes_by_name([before.plan, after.plan])
    expect (step.effect.winners + step.effect.losers).sum(change => change.gain())
      == after.university.award - before.university.award
    expect step.undo(after) == before
  })
}

test "in any plan, renaming any unit changes no account, and can be undone" (sketch: Sketch) {
  before = Outcome.new(sketch.plan())
  for id, unit in before.plan.units {
    (after, step) = make(before, :rename(id, "Another"))
    expect step.phrase.heading() == "Renamed {unit.name} to Another"
    expect after.university == before.university
    expect step.effect.is_empty() and step.effect.gains.all(gain => gain == 0)
    expect step.undo(after) == before
  }
}
