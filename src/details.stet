// Cleans a recovery attempt's details. A thief chooses them, so none may be refused.
import unicode
import ./events { Attempt }

const max_contact_size = 320
const max_origin_size = 1_000
const ellipsis = "..."

// `words` follow the account's name, and `is_cut` says that the end of their line was dropped.
pub fn clean(words: [[u8]], is_cut: Bool) -> Attempt fails nothing {
  text = words.map(word => printable(word)).join(" ")
  (contact, origin) = text.cut(' ')
  Attempt {
    contact: fit(visible(contact), max_contact_size, is_cut: false),
    origin: fit(origin else "", max_origin_size, is_cut),
  }
}

fn printable(word: [u8]) -> Text {
  var text = "", at = 0
  while at < word.size {
    (character, size) = word.decode_char(at) else ('?', 1)
    text.push_char(if character.is_unsafe_to_print() { '?' } else { character })
    at += size
  }

  text
}

// With an invisible character, a thief's contact could pass for the owner's. This isn't part of
// `Contact`'s rule, since saved attempts may have them.
fn visible(contact: Str) -> Text {
  var text = ""
  for character in contact.chars {
    text.push_char(if unicode.is_default_ignorable(character) { '?' } else { character })
  }

  text
}

fn fit(detail: Str, max_size: Int, is_cut: Bool) -> Text {
  if is_cut or detail.size > max_size {
    detail.first_bytes(max_size - ellipsis.size) + ellipsis
  } else if detail.is_empty() {
    "-"
  } else {
    detail
  }
}
