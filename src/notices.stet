// Decides who hears of an event, and how much each is told.
import ./accounts { Account }
import ./events { Entry }
import ./trust { Standing }
import ./values { Name }

pub type Disclosure =
  | full    // It has the attempt's contact details and origin.
  | object  // It has an objection code, and no contact details.
  | bare    // It only says what kind of thing happened, and when.

// A notice may be read long after its event, so it's limited by the device's standing at both
// times. A thief gains nothing by reading late, whether it has settled or been found out since.
pub table disclosure(at_event: Standing, at_reading: Standing) -> Disclosure {
  :established                | :established => :full
  :established or :may_object | :may_object  => :object
  _                           | _            => :bare
}

pub data Recipient { device: Name, standing: Standing }

// Returns the devices that hear of an event, given the account as the event left it.
pub fn audience(account: Account, entry: Entry) -> List<Recipient> {
  match entry.event {
    :recover(_) => everyone(account, entry.at).filter(it => it.standing is not :gone)
    :remove(removed, _) => everyone(account, entry.at).filter(it => it.device == removed)
    :open(..) | :add(..) | :vouch(..) | :confirm(_) | :suspect(_) => []
  }
}

fn everyone(account: Account, at: Moment) -> List<Recipient> {
  standings = trust.standings(account, at)
  List.filled_by(account.devices.size, i => Recipient {
    device: account.devices[i].name,
    standing: standings[i],
  })
}
