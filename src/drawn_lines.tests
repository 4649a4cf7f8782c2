// Draws what a thief might put on the line of an attempt or a removal, and says from README.md's
// words how it's shown. Each piece comes with its own answer, so this shares no decoding or
// splitting with the broker.
import codec

// No piece begins with a continuation byte, so two never join to make a character.
pub table Piece       | hex: Str   | shown: Str {
  letter              | "61"       | "a"
  dot                 | "2e"       | "."
  accent              | "c3a9"     | "é"
  no_break_space      | "c2a0"     | "\u{a0}"
  joiner              | "e2808d"   | "\u{200d}"
  soft_hyphen         | "c2ad"     | "\u{ad}"
  tag                 | "f3a08181" | "\u{e0041}"
  replacement         | "efbfbd"   | "\u{fffd}"
  emoji               | "f09f9880" | "\u{1f600}"
  space               | "20"       | " "
  tab                 | "09"       | " "
  form_feed           | "0c"       | " "
  carriage_return     | "0d"       | " "
  nul                 | "00"       | "?"
  vertical_tab        | "0b"       | "?"
  escape              | "1b"       | "?"
  delete              | "7f"       | "?"
  next_line           | "c285"     | "?"
  line_separator      | "e280a8"   | "?"
  paragraph_separator | "e280a9"   | "?"
  arabic_mark         | "d89c"     | "?"
  direction_mark      | "e2808e"   | "?"
  direction_override  | "e280ae"   | "?"
  direction_isolate   | "e281a6"   | "?"
  byte_stand_in       | "f48fba80" | "?"
  latin_1             | "e3"       | "?"
  unfinished          | "e280"     | "??"
  stray               | "ff80"     | "??"
  overlong_line_feed  | "c08a"     | "??"
  surrogate           | "eda080"   | "???"
}

// The ranges of Default_Ignorable_Code_Point, from Unicode's DerivedCoreProperties.txt.
pub fn is_invisible(character: Char) -> Bool {
  Int(character) is 0xad | 0x34f | 0x61c | 0x115f..=0x1160 | 0x17b4..=0x17b5 | 0x180b..=0x180f
    | 0x200b..=0x200f | 0x202a..=0x202e | 0x2060..=0x206f | 0x3164 | 0xfe00..=0xfe0f | 0xfeff
    | 0xffa0 | 0xfff0..=0xfff8 | 0x1bca0..=0x1bca3 | 0x1d173..=0x1d17a | 0xe0000..=0xe0fff
}

// These bring a detail or a line close to each of its limits.
pub table Length | count: Int {
  short          | 1
  near_name      | 60
  near_contact   | 315
  half_origin    | 496
  near_origin    | 995
  near_line      | 2_030
}

pub type Extra = Int where 0 <= it <= 7

// One piece, repeated.
pub data Run { piece: Piece, length: Length, extra: Extra, ends_word: Bool }

pub type Runs = List<Run> where it.size <= 8

const heading = "RECOVER ann "

fn Piece.bytes(self) -> List<u8> { codec.from_hex(@hex) else panic("the table holds hex") }

fn pieces_of(runs: [Run]) -> List<Piece> {
  var pieces = List<Piece>()
  for run in runs {
    pieces.grow_by(run.length.count + run.extra, run.piece)
    if run.ends_word { pieces.push(:space) }
  }

  pieces
}

pub fn line(runs: [Run], start: Str = heading) -> List<u8> {
  concat([start, pieces_of(runs).flat_map(piece => piece.bytes())])
}

// The remover that's named for `line(runs, start)`, where `start` ends with BY and a space.
pub fn remover(runs: [Run], start: Str) -> Text? {
  pieces = pieces_of(runs)
  if start.size + pieces.sum(piece => piece.hex.size / 2) > 2_048 { return none }

  words = pieces.split_where(piece => piece.shown == " ").filter(word => not word.is_empty())
  [word] = words[..] else return none
  if word.size > 64 or word.any(piece => piece is not :letter | :dot) { return none }
  word.map(piece => piece.shown).join("")
}

// The contact and the origin that an established device is told for `line(runs)`.
pub fn shown(runs: [Run]) -> Text {
  var text = "", room = 2_048 - heading.size
  for piece in pieces_of(runs) {
    size = piece.hex.size / 2
    if size <= room { text.add(piece.shown) } else if room > 0 { text.add("?".repeat(room)) }
    room -= size
  }

  words = text.split(' ').filter(word => word != "")
  contact =
    (words.first() else "").chars.map(c => if is_invisible(c) { "?" } else { "{c}" }).join("")
  origin = if words.size > 1 { words[1..].join(" ") } else { "" }
  "{fitted(contact, contact.size > 320, 317)} {fitted(origin, origin.size > 1_000 or room < 0, 997)}"
}

fn fitted(detail: Str, is_over: Bool, kept_size: Int) -> Text {
  if not is_over {
    return if detail == "" { "-" } else { detail }
  }

  var kept = Text(detail)
  while kept.size > kept_size { _ = kept.pop() }
  "{kept}..."
}
