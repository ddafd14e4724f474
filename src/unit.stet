// One row of a plan, and when two of them count as having the same name.
import unicode
import ./division { Weight }
import ./tree { Id, Kind, Role, depth }

// Tells a row from every other in a session. Unlike an id, it stays when an earlier row goes.
pub type Serial = Size

// The university, a faculty, a lab or a project.
pub data Unit { serial: Serial, name: Text, role: Role, weight: Weight, parent: Id? }

// What no two units of a plan may share: a kind, and a name with its case folded away. A parent's
// kind is always known, so a name only has to be unique among its own kind.
pub data Key { kind: Kind, folded: Text }

pub fn key_of(role: Role, name: Str) -> Key {
  claim result.kind == role.kind() and folded(name) == result.folded

  Key { kind: role.kind(), folded: unicode.name_key(name) }
}

pub fn Unit.key(self) -> Key { key_of(@role, @name) }

// For claims. It's optional because the library doesn't claim that it always returns.
pub fn folded(name: Str) -> Text? { unicode.name_key(name) }

pub spec fn Unit.has_key(self, key: Key) -> Bool {
  @role.kind() == key.kind and folded(@name) == key.folded
}

// Whether they're of one kind and have one name, ignoring case.
pub spec fn Unit.is_namesake_of(self, other: Unit) -> Bool {
  depth(@role) == depth(other.role) and folded(@name) == folded(other.name)
}

pub spec fn has_distinct_names(units: [Unit]) -> Bool {
  every id, unit in units {
    every other in 0..id { not units[other].is_namesake_of(unit) }
  }
}

pub spec fn are_distinct(keys: [Key]) -> Bool {
  every id, key in keys {
    every other in 0..id { keys[other] != key }
  }
}
