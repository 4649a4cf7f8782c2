type Word = known(Keyword) | any_text(Text)

table Keyword | text: Str {
  at          | "AT"
  time        | "2027-01-01T00:00:00Z"
  add         | "ADD"
  recover     | "RECOVER"
  remove      | "REMOVE"
  by          | "BY"
  listen      | "LISTEN"
  object      | "OBJECT"
  name        | "a-name-or-a-long-key"
}

test "no line makes a parser panic" (words: List<Word>, ending: List<u8>) {
  texts = words.map(word => match word {
    :known(keyword) => Text(keyword.text)
    :any_text(text) => text
  })

  for line in [concat([texts.join(" ")]), concat([texts.join(" "), ending])] {
    _ = parse_greeting(line) catch _ {}
    _ = parse_request(line) catch _ {}
    _ = parse_objection(line) catch _ {}
  }
}

expect parse_request("") fails :unknown
expect parse_request("AT 2027-01-01T00:00:00Z") fails :unknown
expect parse_request("AT 2027-01-01T00:00:00Z HISTORY ann") fails :unknown
expect parse_request("RECOVER") fails :unknown
expect parse_request("HISTORY ann -1") fails :bad
expect parse_request("HISTORY ann 99999999999999999999") fails :bad
expect parse_request("DEVICES {"a".repeat(65)}") fails :bad
