// Parses the lines that clients send. README.md lists them.
import time
import ./events { Attempt, Event, Number }
import ./refusal { Refusal }
import ./values { Code, Contact, Key, KeyHash, Name, Origin }

pub const max_line_size = 2_048

// A connection's first line, which says who is calling.
pub type Greeting =
  | feed(token: Text)
  | listen(account: Name, device: Name, key: KeyHash, after: Number)

// What the recovery team's feed may send.
pub type Request =
  | record(account: Name, event: Event, at: Moment?)
  | devices(account: Name)
  | history(account: Name, after: Number)
  | objections(after: Int)

pub fn parse_greeting(line: [u8]) -> Greeting {
  match words_of(line)[..] {
    ["FEED", token] => :feed(token)
    ["LISTEN", account, device, key] =>
      :listen(parse_name(account), parse_name(device), parse_key(key), 0)
    ["LISTEN", account, device, key, after] =>
      :listen(parse_name(account), parse_name(device), parse_key(key), parse_number(after))
    else => fail Refusal.unknown
  }
}

pub fn parse_request(line: [u8]) -> Request {
  words = words_of(line)
  match words[..] {
    ["DEVICES", account] => :devices(parse_name(account))
    ["HISTORY", account] => :history(parse_name(account), 0)
    ["HISTORY", account, after] => :history(parse_name(account), parse_number(after))
    ["OBJECTIONS"] => :objections(0)
    ["OBJECTIONS", after] => :objections(parse_number(after))
    ["AT", at, ..] => parse_record(words[2..], time.parse(at) else fail Refusal.bad)
    else => parse_record(words, none)
  }
}

fn parse_record(words: [Str], at: Moment?) -> Request {
  event: Event = match words {
    ["OPEN", _, device, key] => :open(parse_name(device), parse_key(key))
    ["ADD", _, device, key] => :add(parse_name(device), parse_key(key), none)
    ["ADD", _, device, key, "BY", voucher] =>
      :add(parse_name(device), parse_key(key), parse_name(voucher))
    ["VOUCH", _, device, "BY", voucher] => :vouch(parse_name(device), parse_name(voucher))
    ["REMOVE", _, device] => :remove(parse_name(device), none)
    ["REMOVE", _, device, "BY", remover] => :remove(parse_name(device), parse_name(remover))
    ["CONFIRM", _, device] => :confirm(parse_name(device))
    ["SUSPECT", _, device] => :suspect(parse_name(device))
    ["RECOVER", _, contact, _, ..] => :recover(Attempt {
      contact: Contact.of(contact) else fail Refusal.bad,
      origin: Origin.of(words[3..].join(" ")) else fail Refusal.bad,
    })
    else => fail Refusal.unknown
  }

  :record(parse_name(words[1]), event, at)
}

// An objection is all that a listening device may send. This returns its notice's number and code.
pub fn parse_objection(line: [u8]) -> (Number, Code) {
  ["OBJECT", number, code] = words_of(line)[..] else fail Refusal.unknown
  (parse_number(number), Code(code))
}

fn words_of(line: [u8]) -> List<Str> {
  text = line.utf8() else fail Refusal.unknown
  text.words().list()
}

fn parse_name(word: Str) -> Name { Name.of(word) else fail Refusal.bad }

fn parse_key(word: Str) -> KeyHash { KeyHash(Key.of(word) else fail Refusal.bad) }

fn parse_number(word: Str) -> Number { word.parse_digits(10) else fail Refusal.bad }
