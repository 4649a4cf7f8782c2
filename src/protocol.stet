// Parses the lines that clients send. README.md lists them.
import time
import ./details
import ./events { Event, Number }
import ./notices { Protest }
import ./refusal { Refusal }
import ./values { Code, Key, KeyHash, Name }

pub const max_line_size = 2_048

// A connection's first line, which says who is calling.
pub type Greeting =
  | feed(token: Text)
  | listen(account: Name, device: Name, key: KeyHash, after: Number)

// What the recovery team's feed may send.
pub type Request =
  | record(account: Name, event: Event, at: Moment?)
  | devices(account: Name)
  | history(account: Name, after: Number)
  | attempts(account: Name, after: Number)
  | objections(after: Int)

pub fn parse_greeting(line: [u8]) -> Greeting {
  match words_of(line)[..] {
    ["FEED", token] => :feed(token)
    ["LISTEN", account, device, key] =>
      :listen(parse_name(account), parse_name(device), parse_key(key), 0)
    ["LISTEN", account, device, key, after] =>
      :listen(parse_name(account), parse_name(device), parse_key(key), parse_number(after))
    else => fail Refusal.unknown
  }
}

// Of a line that's too long, this needs only one byte more than `max_line_size`.
pub fn parse_request(line: [u8]) -> Request {
  if (parse_attempt(line) else parse_removal(line)) is some(request) { return request }
  if line.size > max_line_size { fail Refusal.long }

  words = words_of(line)
  match words[..] {
    ["DEVICES", account] => :devices(parse_name(account))
    ["HISTORY", account] => :history(parse_name(account), 0)
    ["HISTORY", account, after] => :history(parse_name(account), parse_number(after))
    ["ATTEMPTS", account] => :attempts(parse_name(account), 0)
    ["ATTEMPTS", account, after] => :attempts(parse_name(account), parse_number(after))
    ["OBJECTIONS"] => :objections(0)
    ["OBJECTIONS", after] => :objections(parse_number(after))
    ["AT", at, ..] => parse_record(words[2..], parse_time(at))
    else => parse_record(words, none)
  }
}

// Returns none if the line isn't a RECOVER. What follows the account's name can't make this fail.
fn parse_attempt(line: [u8]) -> Request? {
  words = line.first_items(max_line_size).words().list()
  (at, account, rest): (Str?, Str, [[u8]]) = match words[..] {
    ["RECOVER", name, ..] => (none, text_of(name), words[2..])
    ["AT", date, "RECOVER", name, ..] => (some(text_of(date)), text_of(name), words[4..])
    else => return none
  }

  // The start of one account's name may be all of another's.
  if rest.is_empty() and is_cut_inside_word(line) { return none }

  attempt = details.clean(rest, is_cut: line.size > max_line_size)
  :record(parse_name(account), :recover(attempt), at.map(word => parse_time(word)))
}

// Returns none if the line isn't a REMOVE with a BY. What follows the BY can't make this fail.
fn parse_removal(line: [u8]) -> Request? {
  words = line.first_items(max_line_size).words().list()
  (at, account, device, rest): (Str?, Str, Str, [[u8]]) = match words[..] {
    ["REMOVE", name, removed, "BY", ..] => (none, text_of(name), text_of(removed), words[4..])
    ["AT", date, "REMOVE", name, removed, "BY", ..] =>
      (some(text_of(date)), text_of(name), text_of(removed), words[6..])
    else => return none
  }

  // That may be only the start of another word.
  if rest.is_empty() and is_cut_inside_word(line) { return none }

  remover = if line.size > max_line_size { none } else { only_name_in(rest) }
  :record(parse_name(account), :remove(parse_name(device), remover), at.map(it => parse_time(it)))
}

fn only_name_in(words: [[u8]]) -> Name? fails nothing {
  [word] = words else return none
  Name.of(try word.utf8())
}

fn is_cut_inside_word(line: [u8]) -> Bool {
  line.size > max_line_size
    and not line[max_line_size - 1].is_space()
    and not line[max_line_size].is_space()
}

fn parse_record(words: [Str], at: Moment?) -> Request {
  event: Event = match words {
    ["OPEN", _, device, key] => :open(parse_name(device), parse_key(key))
    ["ADD", _, device, key] => :add(parse_name(device), parse_key(key), none)
    ["ADD", _, device, key, "BY", voucher] =>
      :add(parse_name(device), parse_key(key), parse_name(voucher))
    ["VOUCH", _, device, "BY", voucher] => :vouch(parse_name(device), parse_name(voucher))
    ["REMOVE", _, device] => :remove(parse_name(device), none)
    ["CONFIRM", _, device] => :confirm(parse_name(device))
    ["SUSPECT", _, device] => :suspect(parse_name(device))
    ["GRANT", _, attempt] => :grant(parse_number(attempt))
    ["DENY", _, attempt] => :deny(parse_number(attempt))
    ["LIFT", _, objection] => :lift(parse_number(objection))
    else => fail Refusal.unknown
  }

  :record(parse_name(words[1]), event, at)
}

// All that a listening device may send. This returns the notice's number too.
pub fn parse_protest(line: [u8]) -> (Number, Protest) {
  match words_of(line)[..] {
    ["OBJECT", number, code] => (parse_number(number), :object(Code(code)))
    ["DISPUTE", number] => (parse_number(number), :dispute)
    else => fail Refusal.unknown
  }
}

fn text_of(bytes: [u8]) -> Str { bytes.utf8() else fail Refusal.unknown }

fn words_of(line: [u8]) -> List<Str> { text_of(line).words().list() }

fn parse_time(word: Str) -> Moment { time.parse(word) else fail Refusal.bad }

fn parse_name(word: Str) -> Name { Name.of(word) else fail Refusal.bad }

fn parse_key(word: Str) -> KeyHash { KeyHash(Key.of(word) else fail Refusal.bad) }

fn parse_number(word: Str) -> Number { word.parse_digits(10) else fail Refusal.bad }
