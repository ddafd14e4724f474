import ./unit { Key }

// Which unit is which, after renames, withdrawals and additions.

// A unit's key before and after it was renamed.
pub data Renaming { was: Key, now: Key } where was.kind == now.kind

// What a step did to the names that are in use.
pub type Naming = rename(Renaming) | withdrawal(Key) | addition(Key)

// For the unit that now has each key, the key that it had before the namings, or none if it's new.
pub fn first_keys(keys: [Key], namings: [Naming]) -> List<Key?> {
  claim result.size == keys.size
  claim every i, now in keys {
    every first: Key { (result[i] == first) == has_become(first, namings, now) }
  }

  // Most of a large plan's names have had no part in any step.
  var used = Set<Key>()
  for done, naming in namings {
    invariant every first: Key {
      if used.has(first) {
        used.has(place_after(first, namings[..done]).key)
      } else {
        place_after(first, namings[..done]) == Place { key: first, turn: 0 }
      }
    }

    match naming {
      :rename(renaming) => used.extend([renaming.was, renaming.now])
      :withdrawal(key) | :addition(key) => used.add(key)
    }
  }

  keys.map(key => if used.has(key) { first_key(key, namings) } else { key })
}

// Follows one unit back through the namings. Going that way, an addition takes it out of the plan,
// and the withdrawal that pairs with it, as brackets pair, puts it back.
fn first_key(now: Key, namings: [Naming]) -> Key? {
  claim every first: Key { (result == first) == has_become(first, namings, now) }

  var key = now, unpaired = 0
  for at, naming in reverse namings {
    invariant every first: Key {
      has_become(first, namings, now)
        == (place_after(first, namings[..at]) == Place { key, turn: unpaired })
    }

    match naming {
      :rename(renaming) => if unpaired == 0 { key = renaming.swap(key) }
      :addition(added) => if added == key { unpaired += 1 }
      :withdrawal(withdrawn) => if withdrawn == key { unpaired -= 1 }
    }
  }

  if unpaired == 0 { key } else { none }
}

// No unit had the new key before, and none has the old one after, so it works in both directions.
fn Renaming.swap(self, key: Key) -> Key {
  if key == @was { return @now }

  if key == @now { @was } else { key }
}

// Whether the unit that began with the key `first` is the one that's now in the plan as `now`.
pub spec fn has_become(first: Key, namings: [Naming], now: Key) -> Bool {
  place_after(first, namings) == Place { key: now, turn: 0 }
}

// Renaming a unit and renaming it straight back, at any point, never changes which unit is which.
pub proof fn renaming_back_changes_nothing(
  earlier: [Naming],
  there: Renaming,
  back: Renaming,
  later: [Naming],
  first: Key,
) {
  require back.was == there.now and back.now == there.was

  claim place_after(first, earlier + [:rename(there), :rename(back)] + later)
    == place_after(first, earlier + later)

  if not later.is_empty() {
    renaming_back_changes_nothing(earlier, there, back, later[..later.size - 1], first)
  }
}

// A unit's latest key, and its turn to come back under that key. That's 0 while it's in the plan, 1
// if it's the last that was withdrawn with that key, 2 if it's the one before, and so on.
spec data Place { key: Key, turn: Int }

spec fn place_after(first: Key, namings: [Naming]) -> Place {
  claim result.key.kind == first.kind
  claim if every naming in namings { naming is not :rename(_) } { result.key == first }

  last = namings.last() else return Place { key: first, turn: 0 }
  place_after(first, namings[..namings.size - 1]).after(last)
}

// A rename does nothing to a withdrawn project, even one whose name it takes.
spec fn Place.after(self, naming: Naming) -> Place {
  match naming {
    :rename(keys) if self == Place { key: keys.was, turn: 0 } => Place { key: keys.now, turn: 0 }
    // This one isn't a unit, since the new key was free. Moving it keeps the places distinct.
    :rename(keys) if self == Place { key: keys.now, turn: 0 } => Place { key: keys.was, turn: 0 }
    :rename(_) => self
    :withdrawal(key) => Place { key: @key, turn: @turn + Int(key == @key) }
    :addition(key) => Place { key: @key, turn: @turn - Int(key == @key) }
  }
}
