// The names and references that an agent types.

import unicode

pub type Name = Text
  where it.chars.any(c => not (c.is_space() or unicode.is_default_ignorable(c))), "can't be blank"

// Two names are the same if they read the same, whatever their case.
pub type Key = Text

pub fn key(name: Str) -> Key {
  claim known_key(name) == result

  unicode.name_key(as_read(name))
}

// The name's words, with one plain space between them and plain hyphens. Text that's copied from a
// PDF or an e-mail brings no-break spaces, dashes and invisible marks, which would let one bill
// pass for two.
fn as_read(name: Str) -> Text {
  var visible = ""
  for c in name.chars {
    if not unicode.is_default_ignorable(c) {
      visible.push_char(if is_dash(c) { '-' } else { c })
    }
  }

  unicode.words(visible).join(" ")
}

fn is_dash(c: Char) -> Bool { c is '\u{2010}'..='\u{2015}' | '\u{2212}' }

// Claims compare names by this, so they would notice a mistake in `key`. They share `as_read`
// with it, so that is only tested.
pub spec fn is_same(a: Str, b: Str) -> Bool { known_key(a) == known_key(b) }

// A claim can use an optional result anywhere, without showing that the call returns.
pub fn known_key(name: Str) -> Key? { unicode.name_key(as_read(name)) }

// Each name is found at its own position, and nothing else is found. So no two are the same.
pub spec fn is_index(positions: Map<Key, Size>, names: [Name]) -> Bool {
  (every at, name in names {
    known_key(name) is some(found) and positions.get(found) == at
  }) and every found, at in positions { at < names.size and known_key(names[at]) == found }
}
