// What a plan has that its file lacks, however many steps and undos led there.
import ./effects { left_out }
import ./figures
import ./plan { Plan, Serial }
import ./steps
import ./tree { Id }

// `was` is an id of the file's plan, and `now` an id of the revised one.
type Difference = moved(now: Id) | edited(was: Id, now: Id) | added(now: Id) | withdrawn(was: Id)

fn differences(saved: Plan, plan: Plan) -> List<Difference> {
  var ids = Map<Serial, Id>()
  for id, unit in saved.units { ids[unit.serial] = id }

  origins = plan.units.map(unit => ids.get(unit.serial))
  var found = left_out(origins, saved.units.size).map(was => Difference.withdrawn(was))
  for now, origin in origins {
    was = origin else {
      found.push(:added(now))
      continue
    }

    if parent_serial(saved, was) != parent_serial(plan, now) { found.push(:moved(now)) }
    if figures.of(saved, was) != figures.of(plan, now) { found.push(:edited(was, now)) }
  }

  found
}

fn parent_serial(plan: Plan, id: Id) -> Serial? { plan.units[try plan.units[id].parent].serial }

// Each is like "the move of Kelp to Botany", and says enough to make the step again.
pub fn describe(saved: Plan, plan: Plan) -> List<Text> {
  differences(saved, plan).map(difference => match difference {
    :moved(now) => "the move of {plan.units[now].name} to {plan.parent_name(now)}"
    :edited(was, now) => "the edit of {steps.revised(saved, was, plan, now)}"
    :added(now) => "the addition of {steps.added(plan, now)}"
    :withdrawn(was) => "the withdrawal of {steps.withdrawn(saved, was)}"
  })
}
