// What can happen to an account. Its history is a numbered list of these.
import ./values { Contact, KeyHash, Name, Origin }

pub data Attempt { contact: Contact, origin: Origin }

// How an attempt ended.
pub type Outcome = granted | denied

pub type Event =
  | open(device: Name, key: KeyHash)
  | add(device: Name, key: KeyHash, voucher: Name?)
  | vouch(device: Name, voucher: Name)
  | remove(device: Name, remover: Name?)
  | confirm(device: Name)
  | suspect(device: Name)
  | recover(Attempt)
  | grant(attempt: Number)
  | deny(attempt: Number)
  | lift(objection: Int)

// An event's place in its account's history, counting from 1.
pub type Number = Int

pub data Entry { at: Moment, event: Event }

// A line of the history, for the recovery team.
pub fn Entry.describe(self) -> Text {
  what = match @event {
    :open(device, _) => "open {device}"
    :add(device, _, voucher) => "add {device}{by_phrase(voucher)}"
    :vouch(device, voucher) => "vouch {device} by {voucher}"
    :remove(device, remover) => "remove {device}{by_phrase(remover)}"
    :confirm(device) => "confirm {device}"
    :suspect(device) => "suspect {device}"
    :recover(attempt) => "recover {attempt.contact} {attempt.origin}"
    :grant(attempt) => "grant {attempt}"
    :deny(attempt) => "deny {attempt}"
    :lift(objection) => "lift {objection}"
  }

  "{@at} {what}"
}

pub fn by_phrase(device: Name?) -> Text {
  if device is some(name) { " by {name}" } else { "" }
}
