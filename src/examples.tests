// Builds accounts for the tests.
import ./accounts { Account }
import ./events { Entry, Event }
import ./values { KeyHash, Name }

pub fn day(number: Int) -> Moment { Moment.epoch() + 24h * number }

pub fn key_hash(device: Name) -> KeyHash { KeyHash("the-secret-key-of-{device}") }

pub fn add(device: Name, voucher: Name?) -> Event { :add(device, key_hash(device), voucher) }

// An account that was opened with "phone", and then had these events, all on day 0.
pub fn after(events: [Event]) -> Account {
  var account = Account()
  account.apply(Entry { at: day(0), event: :open("phone", key_hash("phone")) })
  for event in events { account.apply(Entry { at: day(0), event }) }
  account
}
