// Who gains and who loses between two outcomes, which needn't have the same projects.
part proofs/effects

import ./division { Credits }
import ./lineage { Naming, first_keys, has_become }
import ./outcome { Outcome, projects_get_everything }
import ./plan { Plan }
import ./proofs/counting { is_once_in_range }
import ./tree { Id, figure_at }
import ./unit { Key, are_distinct }

// `was` and `now` are the project's ids in the two plans. In a plan that lacks it, its award is 0.
pub data Change { name: Text, was: Id?, now: Id?, before: Credits, after: Credits }

pub fn Change.gain(self) -> Int { @after - @before }

pub fn Change.label(self) -> Text {
  if @was is none { return "{@name} (new)" }
  if @now is none { return "{@name} (withdrawn)" }

  @name
}

pub data Effect {
  // What every unit of the later plan gained, by its id. A loss is negative.
  gains: List<Int>,
  // These have only projects, with the largest change first.
  winners: List<Change>,
  losers: List<Change>,
  // The credits that are awarded in all.
  total_before: Credits,
  total_after: Credits,
}

pub fn Effect.is_empty(self) -> Bool { @winners.is_empty() and @losers.is_empty() }

pub fn Effect.total_gain(self) -> Int { @total_after - @total_before }

// `origins` has the id that each unit of `after` had in `before`, or none if it's new.
pub fn between(before: Outcome, after: Outcome, origins: [Id?]) -> Effect {
  proved require are_origins(origins, before.plan, after.plan)

  claim result.is_between(before, after, origins)

  // If the total stays, there's never one list without the other.
  claim if result.total_after == result.total_before {
    result.winners.is_empty() == result.losers.is_empty()
  }

  present = List.filled_by(origins.size, id => Change {
    name: after.name(id),
    was: origins[id],
    now: id,
    before: if origins[id] is some(origin) { before.award(origin) } else { 0 },
    after: after.award(id),
  })

  withdrawn = left_out(origins, before.plan.units.size).map(id => Change {
    name: before.name(id),
    was: id,
    now: none,
    before: before.award(id),
    after: 0,
  })

  proof together_have_each_once(present, withdrawn, before, after, origins)
  proof gains_add_up(present, withdrawn, before, after, origins)
  gains = present.map(change => change.gain())
  var projects = present + withdrawn
  spec changes = projects
  projects.retain(change => change.is_of_project(before.plan, after.plan))
  var winners = projects.filter(change => change.gain() > 0)
  var losers = projects.filter(change => change.gain() < 0)
  winners.sort_by_int(change => -change.gain())
  losers.sort_by_int(change => change.gain())

  proof is_complete(winners, :up, changes, projects, before, after, origins)
  proof is_complete(losers, :down, changes, projects, before, after, origins)
  proof splits_by_sign(projects, winners, losers)
  prove projects.sum(change => change.gain())
    == changes.sum(change => project_gain(change, before.plan, after.plan))
  Effect {
    gains,
    winners,
    losers,
    total_before: before.university.award,
    total_after: after.university.award,
  }
}

// What any number of steps come to together. `namings` has what they did to names, oldest first.
pub fn net(opened: Outcome, now: Outcome, namings: [Naming]) -> Effect {
  claim result.is_between(opened, now, counterparts(opened.plan, now.plan, namings))

  between(opened, now, counterparts(opened.plan, now.plan, namings))
}

// For each unit of `after`, the unit of `before` that has come to be it. Failing that, it's one
// that had its name at first, ignoring case, and is nobody else's.
pub fn counterparts(before: Plan, after: Plan, namings: [Naming]) -> List<Id?> {
  claim are_origins(result, before, after)
  claim are_matched(result, before.keys(), namings, after.keys())

  // If nothing has been renamed, names alone decide.
  claim if every naming in namings { naming is not :rename(_) } {
    every id, unit in after.units {
      every was, earlier in before.units {
        is_same_id(result[id], was) == earlier.is_namesake_of(unit)
      }
    }
  }

  (keys, wanted) = (before.keys(), after.keys())
  followed = positions(keys, namings, wanted)
  var spare = Map<Key, Id>()
  unfollowed = left_out(followed, keys.size)
  for done, id in unfollowed {
    invariant every key, found in spare {
      found < keys.size and keys[found] == key and not is_origin(found, followed)
    }

    invariant every each in unfollowed[..done] { is_same_id(spare.get(keys[each]), each) }

    spare[keys[id]] = id
  }

  prove every was in 0..keys.size {
    if not is_origin(was, followed) { is_same_id(spare.get(keys[was]), was) }
  } by {
    prove unfollowed.has(was)
  }

  List.filled_by(wanted.size, id => followed[id] else spare.get(wanted[id]))
}

spec fn are_matched(origins: [Id?], keys: [Key], namings: [Naming], wanted: [Key]) -> Bool {
  origins.size == wanted.size and every id, now in wanted {
    every was, key in keys {
      is_same_id(origins[id], was)
        == if any each in keys { has_become(each, namings, now) } {
          has_become(key, namings, now)
        } else {
          key == now and every each in wanted { not has_become(key, namings, each) }
        }
    }
  }
}

// Where the unit that now has each wanted key was among the first keys.
fn positions(keys: [Key], namings: [Naming], wanted: [Key]) -> List<Id?> {
  proved require are_distinct(keys), are_distinct(wanted)

  claim result.size == wanted.size
  claim every i, found in result {
    every id, key in keys { is_same_id(found, id) == has_become(key, namings, wanted[i]) }
  }

  claim every i, found in result {
    if found is some(id) {
      id < keys.size
        and keys[id].kind == wanted[i].kind
        and every other in 0..i { result[other] != id }
    }
  }

  var ids = Map<Key, Id>()
  for id, key in keys {
    invariant every each, found in ids { found < id and keys[found] == each }
    invariant every done in 0..id { is_same_id(ids.get(keys[done]), done) }

    ids[key] = id
  }

  first_keys(wanted, namings).map(first => ids.get(try first))
}

fn Change.is_of_project(self, before: Plan, after: Plan) -> Bool {
  if @now is some(id) { return after.units.get(id)?.role is some(:project(_)) }

  @was is some(id) and before.units.get(id)?.role is some(:project(_))
}

// The ids below `count` that aren't any unit's origin.
pub fn left_out(origins: [Id?], count: Size) -> List<Id> {
  claim result == unclaimed(origins, count)

  var is_kept = List.filled(count, false)
  for done, origin in origins {
    invariant every id in 0..count { is_kept[id] == is_origin(id, origins[..done]) }

    if origin is some(id) { is_kept[id] = true }
  }

  List.filled_by(count, id => Id(id)).filter(id => not is_kept[id])
}

pub spec fn unclaimed(origins: [Id?], count: Int) -> [Int] {
  range_list(0, count).filter(id => not is_origin(id, origins))
}

spec fn is_origin(id: Int, origins: [Id?]) -> Bool {
  any origin in origins { is_same_id(origin, id) }
}

spec fn is_same_id(known: Id?, id: Int) -> Bool { known is some(found) and found == id }

spec fn Change.is_present_as(self, id: Int) -> Bool { is_same_id(@now, id) }

spec fn Change.is_withdrawn_as(self, id: Int) -> Bool { @now is none and is_same_id(@was, id) }

// Whether each unit comes from one of its own kind, if from any, and no two from the same one.
pub spec fn are_origins(origins: [Id?], before: Plan, after: Plan) -> Bool {
  origins.size == after.units.size and every id, origin in origins {
    if origin is some(was) {
      was < before.units.size
        and (before.units[was].role is :project(_)) == (after.units[id].role is :project(_))
        and every other in 0..id { origins[other] != was }
    }
  }
}

// Whether it tells the truth about what happened between two outcomes.
pub spec fn Effect.is_between(self, before: Outcome, after: Outcome, origins: [Id?]) -> Bool {
  @gains == range_list(0, origins.size).map(id => real_gain(id, before, after, origins))
    and lists_all(@winners, :up, before, after, origins)
    and lists_all(@losers, :down, before, after, origins)
    and @total_before == before.university.award
    and @total_after == after.university.award
    and @is_balanced()
}

// The gains less the losses are the change in the total awarded.
spec fn Effect.is_balanced(self) -> Bool {
  @winners.sum(change => change.gain()) + @losers.sum(change => change.gain())
    == @total_after - @total_before
}

spec fn real_gain(id: Int, before: Outcome, after: Outcome, origins: [Id?]) -> Int {
  if 0 <= id < origins.size {
    after.award_of(id) - award_or_nothing(before, origins[id])
  } else {
    0
  }
}

spec fn award_or_nothing(outcome: Outcome, id: Id?) -> Int {
  if id is some(found) { outcome.award_of(found) } else { 0 }
}

spec type Direction = up | down

spec fn Direction.distance(self, gain: Int) -> Int {
  if self is :up { gain } else { -gain }
}

// Whether the list has each project whose award went in this direction, once and with its real
// awards. It has nothing else, and the largest change is first.
spec fn lists_all(
  listed: [Change],
  direction: Direction,
  before: Outcome,
  after: Outcome,
  origins: [Id?],
) -> Bool {
  are_real = every change in listed { change.is_real(before, after, origins) }
  has_present_once = every id, unit in after.plan.units {
    listed.count(change => change.is_present_as(id)) == Int(
      unit.role is :project(_) and direction.distance(real_gain(id, before, after, origins)) > 0
    )
  }

  has_withdrawn_once = every id, unit in before.plan.units {
    listed.count(change => change.is_withdrawn_as(id)) == Int(
      unit.role is :project(_)
        and not is_origin(id, origins)
        and direction.distance(-before.award_of(id)) > 0
    )
  }

  are_real and has_present_once and has_withdrawn_once and has_largest_first(listed, direction)
}

spec fn Change.is_real(self, before: Outcome, after: Outcome, origins: [Id?]) -> Bool {
  is_its_own = match @now {
    some(id) =>
      origins.get(id) is some(origin) and @was == origin and after.plan.units.get(id)?.name == @name
    none =>
      @was is some(id) and not is_origin(id, origins) and before.plan.units.get(id)?.name == @name
  }

  is_its_own
    and @before == award_or_nothing(before, @was)
    and @after == award_or_nothing(after, @now)
}

spec fn has_largest_first(listed: [Change], direction: Direction) -> Bool {
  every i in 1..listed.size {
    direction.distance(listed[i - 1].gain()) >= direction.distance(listed[i].gain())
  }
}
