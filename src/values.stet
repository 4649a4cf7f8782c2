// The small values that requests are made of, with their limits.
import bytes { Bytes }
import codec
import sha256

const name_characters = ascii_set_where(c => c is 'a'..='z' | '0'..='9' | '.' | '_' | '-')

// The name of an account or a device. There are no capitals, so each name has one spelling.
pub type Name = Text where 1 <= it.size <= 64 and it.bytes.all(c => name_characters.has(c))

// What a device signs in with. The feed chooses it, so a lost reply can't lock a device out.
pub type Key = Text where 16 <= it.size <= 128 and it.bytes.all(c => c is '!'..='~')

// The e-mail address or phone number that a recovery attempt asks to be sent to.
pub type Contact = Text where 1 <= it.size <= 320 and is_printable(it) and not it.has(' ')

// Where a recovery attempt came from, in the feed's own words.
pub type Origin = Text where 1 <= it.size <= 1_000 and is_printable(it)

// With a control character, such as CR, part of a notice could pass for another notice.
fn is_printable(text: Str) -> Bool { not text.chars.any(c => c.is_unsafe_to_print()) }

// All that's saved of a key.
pub type KeyHash { digest: [u8; 32] }

pub KeyHash is Bytes

pub fn KeyHash.new(key: Key) -> KeyHash { KeyHash { digest: sha256.sha256(key) } }

pub fn KeyHash.matches(self, other: KeyHash) -> Bool {
  claim result == (self == other)

  sha256.constant_time_eq(@digest, other.digest)
}

// What a removed device gives back to object to one notice.
pub type Code = distinct Text

pub fn random_code() -> Code { Code(codec.hex(Random.bytes(16))) }

pub fn is_same_code(a: Code, b: Code) -> Bool {
  claim result == (a == b)

  sha256.constant_time_eq(Text(a), Text(b))
}
