// Parses the lines that clients send. README.md lists them.
import time
import ./details
import ./events { Event, Number }
import ./notices { Protest }
import ./refusal { Refusal }
import ./values { Code, Key, KeyHash, Name }

pub const max_line_size = 2_048

// A connection's first line, which says who is calling.
pub type Greeting =
  | feed(token: Text)
  | listen(account: Name, device: Name, key: KeyHash, after: Number)

// What the recovery team's feed may send.
pub type Request =
  | record(account: Name, event: Event, at: Moment?)
  | devices(account: Name)
  | history(account: Name, after: Number)
  | attempts(account: Name, after: Number)
  | objections(after: Int)

pub fn parse_greeting(line: [u8]) -> Greeting {
  match words_of(line)[..] {
    ["FEED", token] => :feed(token)
    ["LISTEN", account, device, key] =>
      :listen(parse_name(account), parse_name(device), parse_key(key), 0)
    ["LISTEN", account, device, key, after] =>
      :listen(parse_name(account), parse_name(device), parse_key(key), parse_number(after))
    else => fail Refusal.unknown
  }
}

// All that a listening device may send. This returns the notice's number too.
pub fn parse_protest(line: [u8]) -> (Number, Protest) {
  match words_of(line)[..] {
    ["OBJECT", number, code] => (parse_number(number), :object(Code(code)))
    ["DISPUTE", number] => (parse_number(number), :dispute)
    else => fail Refusal.unknown
  }
}

// ## The feed's requests

// Of a line that's too long, this needs only one byte more than `max_line_size`.
pub fn parse_request(bytes: [u8]) -> Request {
  line = FeedLine(bytes)
  event: Event = match line.words[..] {
    // These two end in free text, which a thief may choose, so it can't get them refused.
    ["RECOVER", _, ..] => :recover(details.clean(line.free_text_after(2), line.is_cut()))
    ["REMOVE", _, device, "BY", ..] => {
      remover = remover_in(line.free_text_after(4), line.is_cut())
      :remove(parse_name(device), remover)
    }

    // Any other line has to be whole, and all text.
    _ if line.is_cut() => fail Refusal.long
    _ if not is_text(bytes) => fail Refusal.unknown

    ["REMOVE", _, device] => :remove(parse_name(device), none)
    ["OPEN", _, device, key] => :open(parse_name(device), parse_key(key))
    ["ADD", _, device, key] => :add(parse_name(device), parse_key(key), none)
    ["ADD", _, device, key, "BY", voucher] =>
      :add(parse_name(device), parse_key(key), parse_name(voucher))
    ["VOUCH", _, device, "BY", voucher] => :vouch(parse_name(device), parse_name(voucher))
    ["CONFIRM", _, device] => :confirm(parse_name(device))
    ["SUSPECT", _, device] => :suspect(parse_name(device))
    ["GRANT", _, attempt] => :grant(parse_number(attempt))
    ["DENY", _, attempt] => :deny(parse_number(attempt))
    ["LIFT", _, objection] => :lift(parse_number(objection))
    else => return parse_query(line)
  }

  :record(parse_name(line.words[1]), event, line.stated_time())
}

fn parse_query(line: FeedLine) -> Request {
  if line.stated_time() is not none { fail Refusal.unknown }

  match line.words[..] {
    ["DEVICES", account] => :devices(parse_name(account))
    ["HISTORY", account] => :history(parse_name(account), 0)
    ["HISTORY", account, after] => :history(parse_name(account), parse_number(after))
    ["ATTEMPTS", account] => :attempts(parse_name(account), 0)
    ["ATTEMPTS", account, after] => :attempts(parse_name(account), parse_number(after))
    ["OBJECTIONS"] => :objections(0)
    ["OBJECTIONS", after] => :objections(parse_number(after))
    else => fail Refusal.unknown
  }
}

fn remover_in(free_text: [[u8]], is_cut: Bool) -> Name? fails nothing {
  [word] = free_text else return none
  if is_cut { none } else { Name.of(try word.utf8()) }
}

// `words` are those in the first `max_line_size` bytes, after any `AT date`.
data FeedLine { bytes: [u8], date: [u8]?, words: List<[u8]> }

fn FeedLine.new(bytes: [u8]) -> FeedLine {
  words = bytes.first_items(max_line_size).words().list()
  match words[..] {
    ["AT", date, ..] => FeedLine { bytes, date, words: copy words[2..] }
    else => FeedLine { bytes, date: none, words }
  }
}

fn FeedLine.stated_time(self) -> Moment? { @date.map(word => parse_time(word)) }

fn FeedLine.is_cut(self) -> Bool { @bytes.size > max_line_size }

fn FeedLine.is_cut_inside_word(self) -> Bool {
  @is_cut() and not @bytes[max_line_size - 1].is_space() and not @bytes[max_line_size].is_space()
}

// Checks that the date and that many words are text and whole, and returns the other words.
fn FeedLine.free_text_after(self, count: Size) -> [[u8]] {
  if @date is some(date) and not is_text(date) { fail Refusal.unknown }
  if not @words[..count].all(word => is_text(word)) { fail Refusal.unknown }

  // The start of a longer word could pass for another account's name, or for BY.
  if @words.size == count and @is_cut_inside_word() { fail Refusal.long }
  @words[count..]
}

// ## Words

// All of a line but its free text is checked for UTF-8 before any word is parsed. So a line that
// isn't text gets `unknown`, which ends the connection, even if an earlier word would be `bad`.
fn is_text(bytes: [u8]) -> Bool { bytes.utf8() is not none }

fn text_of(bytes: [u8]) -> Str { bytes.utf8() else fail Refusal.unknown }

fn words_of(line: [u8]) -> List<Str> { text_of(line).words().list() }

fn parse_time(word: [u8]) -> Moment { time.parse(text_of(word)) else fail Refusal.bad }

fn parse_name(word: [u8]) -> Name { Name.of(text_of(word)) else fail Refusal.bad }

fn parse_key(word: [u8]) -> KeyHash { KeyHash(Key.of(text_of(word)) else fail Refusal.bad) }

fn parse_number(word: [u8]) -> Number { word.parse_digits(10) else fail Refusal.bad }
