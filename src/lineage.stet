// Which unit is which, after renames, withdrawals and additions. The answer is a list of origins,
// which has the id that each unit of the later plan had in the earlier one, or none if it's new.
import ./plan { Plan }
import ./tree { Id }
import ./unit { Key, are_distinct }

// A unit's key before and after it was renamed.
pub data KeyChange { was: Key, now: Key } where was.kind == now.kind

// What a step did to the names that are in use.
pub type NameEvent = rename(KeyChange) | withdrawal(Key) | addition(Key)

// For each unit of `after`, the unit of `before` that has come to be it. Failing that, it's one
// that had its name at first, ignoring case, and is nobody else's.
pub fn counterparts(before: Plan, after: Plan, events: [NameEvent]) -> List<Id?> {
  claim are_origins(result, before, after)
  claim are_matched(result, before.keys(), events, after.keys())

  // If nothing has been renamed, names alone decide.
  claim if every event in events { event is not :rename(_) } {
    every id, unit in after.units {
      every was, earlier in before.units {
        is_same_id(result[id], was) == earlier.is_namesake_of(unit)
      }
    }
  }

  (keys, wanted) = (before.keys(), after.keys())
  followed = positions(keys, events, wanted)
  var spare = Map<Key, Id>()
  unfollowed = left_out(followed, keys.size)
  for done, id in unfollowed {
    invariant every key, found in spare {
      found < keys.size and keys[found] == key and not is_origin(found, followed)
    }

    invariant every each in unfollowed[..done] { is_same_id(spare.get(keys[each]), each) }

    spare[keys[id]] = id
  }

  prove every was in 0..keys.size {
    if not is_origin(was, followed) { is_same_id(spare.get(keys[was]), was) }
  } by {
    prove unfollowed.has(was)
  }

  List.filled_by(wanted.size, id => followed[id] else spare.get(wanted[id]))
}

spec fn are_matched(origins: [Id?], keys: [Key], events: [NameEvent], wanted: [Key]) -> Bool {
  origins.size == wanted.size and every id, now in wanted {
    every was, key in keys {
      is_same_id(origins[id], was)
        == if any each in keys { has_become(each, events, now) } {
          has_become(key, events, now)
        } else {
          key == now and every each in wanted { not has_become(key, events, each) }
        }
    }
  }
}

// Where the unit that now has each wanted key was among the first keys.
fn positions(keys: [Key], events: [NameEvent], wanted: [Key]) -> List<Id?> {
  proved require are_distinct(keys), are_distinct(wanted)

  claim result.size == wanted.size
  claim every i, found in result {
    every id, key in keys { is_same_id(found, id) == has_become(key, events, wanted[i]) }
  }

  claim every i, found in result {
    if found is some(id) {
      id < keys.size
        and keys[id].kind == wanted[i].kind
        and every other in 0..i { result[other] != id }
    }
  }

  var ids = Map<Key, Id>()
  for id, key in keys {
    invariant every each, found in ids { found < id and keys[found] == each }
    invariant every done in 0..id { is_same_id(ids.get(keys[done]), done) }

    ids[key] = id
  }

  first_keys(wanted, events).map(first => ids.get(try first))
}

// For the unit that now has each key, the key that it had before the events, or none if it's new.
fn first_keys(keys: [Key], events: [NameEvent]) -> List<Key?> {
  claim result.size == keys.size
  claim every i, now in keys {
    every first: Key { (result[i] == first) == has_become(first, events, now) }
  }

  // Most of a large plan's names have had no part in any step.
  var used = Set<Key>()
  for done, event in events {
    invariant every first: Key {
      if used.has(first) {
        used.has(place_after(first, events[..done]).key)
      } else {
        place_after(first, events[..done]) == Place { key: first, turn: 0 }
      }
    }

    match event {
      :rename(change) => used.extend([change.was, change.now])
      :withdrawal(key) | :addition(key) => used.add(key)
    }
  }

  keys.map(key => if used.has(key) { first_key(key, events) } else { key })
}

// Follows one unit back through the events. Going that way, an addition takes it out of the plan,
// and the withdrawal that pairs with it, as brackets pair, puts it back.
fn first_key(now: Key, events: [NameEvent]) -> Key? {
  claim every first: Key { (result == first) == has_become(first, events, now) }

  var key = now, unpaired = 0
  for at, event in reverse events {
    invariant every first: Key {
      has_become(first, events, now)
        == (place_after(first, events[..at]) == Place { key, turn: unpaired })
    }

    match event {
      :rename(change) => if unpaired == 0 { key = change.swap(key) }
      :addition(added) => if added == key { unpaired += 1 }
      :withdrawal(withdrawn) => if withdrawn == key { unpaired -= 1 }
    }
  }

  if unpaired == 0 { key } else { none }
}

// No unit had the new key before, and none has the old one after, so it works in both directions.
fn KeyChange.swap(self, key: Key) -> Key {
  if key == @was { return @now }

  if key == @now { @was } else { key }
}

// Whether the unit that began with the key `first` is the one that's now in the plan as `now`.
spec fn has_become(first: Key, events: [NameEvent], now: Key) -> Bool {
  place_after(first, events) == Place { key: now, turn: 0 }
}

// Renaming a unit and renaming it straight back, at any point, never changes which unit is which.
pub proof fn renaming_back_changes_nothing(
  earlier: [NameEvent],
  there: KeyChange,
  back: KeyChange,
  later: [NameEvent],
  first: Key,
) {
  require back.was == there.now and back.now == there.was

  claim place_after(first, earlier + [:rename(there), :rename(back)] + later)
    == place_after(first, earlier + later)

  if not later.is_empty() {
    renaming_back_changes_nothing(earlier, there, back, later[..later.size - 1], first)
  }
}

// A unit's latest key, and its turn to come back under that key. That's 0 while it's in the plan, 1
// if it's the last that was withdrawn with that key, 2 if it's the one before, and so on.
//
// A place with a negative turn is no unit's. Every key starts at turn 0, even one that's free, and
// adding a project under a free key pushes that empty place to -1, until a withdrawal brings it
// back. If turns stopped at 0, two places could become one, and events couldn't be followed back.
spec data Place { key: Key, turn: Int }

spec fn place_after(first: Key, events: [NameEvent]) -> Place {
  claim result.key.kind == first.kind
  claim if every event in events { event is not :rename(_) } { result.key == first }

  last = events.last() else return Place { key: first, turn: 0 }
  place_after(first, events[..events.size - 1]).after(last)
}

// A rename does nothing to a withdrawn project, even one whose name it takes.
spec fn Place.after(self, event: NameEvent) -> Place {
  match event {
    :rename(keys) if self == Place { key: keys.was, turn: 0 } => Place { key: keys.now, turn: 0 }
    // This one isn't a unit, since the new key was free. Moving it keeps the places distinct.
    :rename(keys) if self == Place { key: keys.now, turn: 0 } => Place { key: keys.was, turn: 0 }
    :rename(_) => self
    :withdrawal(key) => Place { key: @key, turn: @turn + Int(key == @key) }
    :addition(key) => Place { key: @key, turn: @turn - Int(key == @key) }
  }
}

// Whether each unit comes from one of its own kind, if from any, and no two from the same one.
pub spec fn are_origins(origins: [Id?], before: Plan, after: Plan) -> Bool {
  origins.size == after.units.size and every id, origin in origins {
    if origin is some(was) {
      was < before.units.size
        and (before.units[was].role is :project(_)) == (after.units[id].role is :project(_))
        and every other in 0..id { origins[other] != was }
    }
  }
}

// The ids below `count` that aren't any unit's origin.
pub fn left_out(origins: [Id?], count: Size) -> List<Id> {
  claim result == unclaimed(origins, count)

  var is_kept = List.filled(count, false)
  for done, origin in origins {
    invariant every id in 0..count { is_kept[id] == is_origin(id, origins[..done]) }

    if origin is some(id) { is_kept[id] = true }
  }

  List.filled_by(count, id => Id(id)).filter(id => not is_kept[id])
}

pub spec fn unclaimed(origins: [Id?], count: Int) -> [Int] {
  range_list(0, count).filter(id => not is_origin(id, origins))
}

pub spec fn is_origin(id: Int, origins: [Id?]) -> Bool {
  any origin in origins { is_same_id(origin, id) }
}

pub spec fn is_same_id(known: Id?, id: Int) -> Bool { known is some(found) and found == id }
