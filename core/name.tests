// What can come along with a name that's copied from a PDF, a web page or an e-mail.
table Mark         | typed: Str {
  nothing          | ""
  soft_hyphen      | "\u{ad}"
  zero_width_space | "\u{200b}"
  joiner           | "\u{200d}"
  left_to_right    | "\u{200e}"
  end_of_embedding | "\u{202c}"
  word_joiner      | "\u{2060}"
  byte_order       | "\u{feff}"
}

table Space | typed: Str {
  plain     | " "
  no_break  | "\u{a0}"
  narrow    | "\u{202f}"
  tab       | "\t"
  line_end  | "\r\n"
}

table Letter | plain: Str | other: Str {
  a          | "a"        | "A"
  accented   | "é"        | "E\u{301}"
  sinhala    | "ශ"        | "ශ"
  digit      | "1"        | "1"
  hyphen     | "-"        | "\u{2011}"
}

data Stroke { letter: Letter, is_plain: Bool, mark: Mark }
type Strokes = List<Stroke> where 1 <= it.size <= 3
type Gap = List<(Space, Mark)> where 1 <= it.size <= 3
data Word { gap: Gap, strokes: Strokes }
type Words = List<Word> where it.size <= 3

fn plain(words: Words) -> Text {
  words.map(word => word.strokes.map(stroke => stroke.letter.plain).join("")).join(" ")
}

fn pasted_gap(gap: Gap) -> Text {
  gap.map(((space, mark)) => space.typed + mark.typed).join("")
}

fn Stroke.pasted(self) -> Text {
  @mark.typed + if @is_plain { @letter.plain } else { @letter.other }
}

fn pasted(words: Words, end: Gap) -> Text {
  words
      .map(word => pasted_gap(word.gap) + word.strokes.map(stroke => stroke.pasted()).join(""))
      .join("")
    + pasted_gap(end)
}

test "a name is the same however it's pasted" (words: Words, end: Gap) {
  expect key(pasted(words, end)) == key(plain(words))
}

test "names that read differently are different" (words: Words, others: Words, end: Gap) {
  expect (key(pasted(words, end)) == key(pasted(others, end))) == (plain(words) == plain(others))
}

test "a name has to have something to see" (words: Words, end: Gap) {
  expect (Name.of(pasted(words, end)) is none) == words.is_empty()
}

test "where a space falls tells two numbers apart" { expect key("1 23") != key("12 3") }

test "the hyphens, dashes and minus sign match the plain hyphen, and no other character does" {
  hyphenated = key("1-2")
  var matching = ""
  for code in 0..=0x10ffff {
    c = Char.of(u32(code)) else continue
    if key("1{c}2") == hyphenated { matching.push_char(c) }
  }

  expect matching == "-\u{2010}\u{2011}\u{2012}\u{2013}\u{2014}\u{2015}\u{2212}"
}
