import ./drawn_lines { Run, Runs }

type Word = known(Keyword) | any_text(Text)

table Keyword | text: Str {
  at          | "AT"
  time        | "2027-01-01T00:00:00Z"
  add         | "ADD"
  recover     | "RECOVER"
  remove      | "REMOVE"
  by          | "BY"
  listen      | "LISTEN"
  object      | "OBJECT"
  dispute     | "DISPUTE"
  name        | "a-name-or-a-long-key"
}

test "no line makes a parser panic" (words: List<Word>, ending: List<u8>) {
  texts = words.map(word => match word {
    :known(keyword) => Text(keyword.text)
    :any_text(text) => text
  })

  for line in [concat([texts.join(" ")]), concat([texts.join(" "), ending])] {
    _ = parse_greeting(line) catch _ {}
    _ = parse_request(line) catch _ {}
    _ = parse_protest(line) catch _ {}
  }
}

expect parse_request("") fails :unknown
expect parse_request("AT 2027-01-01T00:00:00Z") fails :unknown
expect parse_request("AT 2027-01-01T00:00:00Z HISTORY ann") fails :unknown
expect parse_request("RECOVER") fails :unknown
expect parse_request("HISTORY ann -1") fails :bad
expect parse_request("HISTORY ann 99999999999999999999") fails :bad
expect parse_request("DEVICES {"a".repeat(65)}") fails :bad
expect parse_request("DISPUTE 4") fails :unknown
expect parse_protest("DISPUTE") fails :unknown
expect parse_protest("DISPUTE 4 a-code") fails :unknown
expect parse_protest("DISPUTE four") fails :bad

test "of a line's several faults, the same one always gives the refusal" {
  padding = " ".repeat(2_048)
  expect parse_request(concat(["AT yesterday DENY ", [0xe3], " 4", padding])) fails :long
  expect parse_request(concat(["AT yesterday DENY Bo ", [0xe3]])) fails :unknown
  expect parse_request("AT yesterday HELLO") fails :bad
  expect parse_request("AT yesterday DEVICES ann") fails :bad

  // These are cut inside the account's name.
  expect parse_request("RECOVER {"B".repeat(2_048)}") fails :long
  expect parse_request(concat(["RECOVER ", [0xe3], "b".repeat(2_048)])) fails :unknown
}

fn details_in(line: [u8]) -> Text? {
  :record("ann", :recover(attempt), _) = parse_request(line) else return none
  "{attempt.contact} {attempt.origin}"
}

test "whatever follows the account's name, an attempt is taken and cleaned" (runs: Runs) {
  expect details_in(drawn_lines.line(runs)) == drawn_lines.shown(runs)
}

test "each kind of piece is cleaned and cut at each limit" {
  for piece in drawn_lines.Piece.all {
    for length in drawn_lines.Length.all {
      for extra in 0..=7 {
        last = Run { piece, length: :short, extra: 0, ends_word: false }
        word: List<Run> = [Run { piece: :letter, length, extra, ends_word: false }, last]
        contact = Run { ..last, piece: :letter, ends_word: true }
        for runs in [word, [contact] + word] {
          expect details_in(drawn_lines.line(runs)) == drawn_lines.shown(runs)
        }
      }
    }
  }
}

test "of all the printable characters, a contact loses just the invisible ones, and an origin none" {
  characters = List
    .filled_by(0x110000, code => Char.of(u32(code)))
    .filter_map(it => it)
    .filter(it => it != ' ' and not it.is_unsafe_to_print())
  for chunk in characters.chunks(80) {
    var word = "", contact = ""
    for character in chunk {
      word.push_char(character)
      contact.push_char(if drawn_lines.is_invisible(character) { '?' } else { character })
    }

    expect details_in("RECOVER ann {word} {word}") == "{contact} {word}"
  }
}

test "an attempt's date and account are judged alike, whatever follows them" (runs: Runs) {
  rest = concat([" ", drawn_lines.line(runs)])
  expect parse_request(concat(["AT 1970-01-01T00:00:00Z RECOVER bo", rest]))
      is :record("bo", :recover(_), some(at))
    and at == Moment.epoch()
  expect parse_request(concat(["AT yesterday RECOVER bo", rest])) fails :bad
  expect parse_request(concat(["RECOVER Bo", rest])) fails :bad
  expect parse_request(concat(["RECOVER bo\u{0}", rest])) fails :bad
  expect parse_request(concat(["RECOVER bo", [0xe3], rest])) fails :unknown
  expect parse_request(concat(["AT ", [0xe3], " RECOVER Bo", rest])) fails :unknown
  expect parse_request(concat(["AT yesterday RECOVER ", [0xe3], rest])) fails :unknown
}

fn expect_removal(runs: [Run]) {
  for at in [none, some(Moment.epoch())] {
    start = "{if at is some(date) { "AT {date} " } else { "" }}REMOVE ann phone BY "
    expect parse_request(drawn_lines.line(runs, start))
      == :record("ann", :remove("phone", drawn_lines.remover(runs, start)), at)
  }
}

test "whatever follows BY, a removal is taken, and has a remover only if that's one name" (
  runs: Runs,
) {
  expect_removal(runs)
}

test "each kind of piece is tried around a remover's name, at each limit" {
  for piece in drawn_lines.Piece.all {
    for length in drawn_lines.Length.all {
      for extra in 0..=7 {
        odd = Run { piece, length, extra, ends_word: false }
        letter = Run { piece: :letter, length: :short, extra: 0, ends_word: false }
        expect_removal([odd])
        expect_removal([odd, letter])
        expect_removal([letter, odd])
        expect_removal([letter, odd, letter])
      }
    }
  }
}

fn refusal_of(line: [u8]) -> Refusal? {
  _ = parse_request(line) catch reason { return reason }
  none
}

test "what comes before BY is refused just as it would be with no BY" (runs: Runs) {
  words: List<List<u8>> = [concat(["ok"]), concat(["Bad"]), [0xe3]]
  dates: List<List<u8>> = [[], concat(["AT yesterday "]), concat(["AT ", [0xe3], " "])]
  rest = drawn_lines.line(runs, " BY ")
  for date in dates {
    for account in words {
      for device in words {
        removal = concat([date, "REMOVE ", account, " ", device])
        expect refusal_of(concat([removal, rest])) == refusal_of(removal)
      }
    }
  }
}
