// The names and references that an agent types.

import unicode

pub type Name = Text where not it.is_blank(), "can't be blank"

// Two names are the same if they differ only in case, or in spaces at either end.
pub type Key = Text

pub fn key(name: Str) -> Key { unicode.name_key(name) }

// Claims compare names by this, so they would notice a mistake in `key`.
pub spec fn is_same(a: Str, b: Str) -> Bool { known_key(a) == known_key(b) }

// A claim can use an optional result anywhere, without showing that the call returns.
pub fn known_key(name: Str) -> Key? { unicode.name_key(name) }

// Each name is found at its own position, and nothing else is found. So no two are the same.
pub spec fn is_index(positions: Map<Key, Size>, names: [Name]) -> Bool {
  (every at, name in names {
    known_key(name) is some(found) and positions.get(found) == at
  }) and every found, at in positions { at < names.size and known_key(names[at]) == found }
}
