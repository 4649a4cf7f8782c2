// Parses the lines that clients send. README.md lists them.
import ./refusal { Refusal }
import ./values { Key, KeyHash, Name }

pub const max_line_size = 2_048

// A connection's first line, which says who is calling.
pub type Greeting = feed(token: Text)

// What the recovery team's feed may send.
pub type Request = open(account: Name, device: Name, key: KeyHash)

pub fn parse_greeting(line: [u8]) -> Greeting {
  match words_of(line)[..] {
    ["FEED", token] => :feed(token)
    else => fail Refusal.unknown
  }
}

pub fn parse_request(line: [u8]) -> Request {
  match words_of(line)[..] {
    ["OPEN", account, device, key] => :open(parse_name(account), parse_name(device), parse_key(key))
    else => fail Refusal.unknown
  }
}

fn words_of(line: [u8]) -> List<Str> {
  text = line.utf8() else fail Refusal.unknown
  text.words().list()
}

fn parse_name(word: Str) -> Name { Name.of(word) else fail Refusal.bad }

fn parse_key(word: Str) -> KeyHash { KeyHash(Key.of(word) else fail Refusal.bad) }
