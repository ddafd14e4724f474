// What a plan has that its file lacks, however many steps and undos led there.
import ./figures
import ./lineage { left_out }
import ./plan { Plan }
import ./tree { Id }
import ./unit { Serial }
import ./wording { Difference }

// After a failed write, the file may hold any of several plans. A change that more than one of them
// lacks is listed once. One plan's lines are all different changes, even if they read alike.
pub fn lines(on_disk: [Frozen<Plan>], plan: Plan) -> List<Text> {
  var found = List<Text>(), listed = Set<Text>()
  for saved in on_disk {
    if saved.value == plan { continue }

    new_lines = describe(saved, plan).filter(line => not listed.has(line))
    listed.extend(new_lines)
    found.append(new_lines)
  }

  found
}

// Each is like "the move of Kelp (project) to Botany", and says enough to make the step again.
fn describe(saved: Plan, plan: Plan) -> List<Text> {
  differences(saved, plan).map(each => each.phrase(saved, plan, :unsaved_list).as_noun())
}

fn differences(saved: Plan, plan: Plan) -> List<Difference> {
  // No unit's move or rename is left out.
  claim every now in 0..plan.units.size { is_placed_or_listed(now, saved, plan, result) }
  claim every now in 0..plan.units.size { is_named_or_listed(now, saved, plan, result) }

  var ids = Map<Serial, Id>()
  for id, unit in saved.units {
    invariant every serial, was in ids { was < id and saved.units[was].serial == serial }

    ids[unit.serial] = id
  }

  origins = plan.units.map(unit => ids.get(unit.serial))
  var found = left_out(origins, saved.units.size).map(was => Difference.withdrawn(was))
  for now, origin in origins {
    invariant every done in 0..now { is_placed_or_listed(done, saved, plan, found) }

    was = origin else {
      found.push(:added(now))
      continue
    }

    if saved.units[was].name != plan.units[now].name { found.push(:renamed(was, now)) }
    if parent_serial(saved, was) != parent_serial(plan, now) { found.push(:moved(was, now)) }
    if figures.of(saved, was) != figures.of(plan, now) { found.push(:edited(was, now)) }
  }

  found
}

// Whether the file has this unit under the same name, or else it's listed as renamed or added.
spec fn is_named_or_listed(now: Int, saved: Plan, plan: Plan, listed: [Difference]) -> Bool {
  require 0 <= now < plan.units.size

  (any difference in listed { difference is :renamed(_, id) | :added(id) and id == now })
    or any unit in saved.units {
      unit.serial == plan.units[now].serial and unit.name == plan.units[now].name
    }
}

// Whether the file has this unit under the same parent, or else it's listed as moved or added.
spec fn is_placed_or_listed(now: Int, saved: Plan, plan: Plan, listed: [Difference]) -> Bool {
  require 0 <= now < plan.units.size

  (any difference in listed { difference is :moved(_, id) | :added(id) and id == now })
    or any was, unit in saved.units {
      unit.serial == plan.units[now].serial
        and parent_serial(saved, was) == parent_serial(plan, now)
    }
}

fn parent_serial(plan: Plan, id: Id) -> Serial? { plan.units[try plan.units[id].parent].serial }
