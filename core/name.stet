// The names and references that an agent types.

import unicode

pub type Name = Text where not it.is_blank(), "can't be blank"

// Two names are the same if they differ only in case, or in spaces at either end.
pub type Key = Text

pub fn key(name: Str) -> Key { unicode.name_key(name) }
