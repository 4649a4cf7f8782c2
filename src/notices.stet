// Decides who hears of an event, and how much each is told.
import ./accounts { Account, Device }
import ./events { Attempt, Entry, Number }
import ./refusal { Refusal }
import ./trust { Standing }
import ./values { Code, Name }

// ## Who hears

pub data Recipient { device: Name, standing: Standing }

// `device` is as the event left it. Claims and the store's rules check `audience` against this.
pub fn hears_of(device: Device, entry: Entry) -> Bool {
  match entry.event {
    :recover(_) | :grant(_) | :deny(_) =>
      not (device.removed_at is some(at) and entry.at - at >= 30 * 24h)
    :remove(removed, _) => removed == device.name
    else => false
  }
}

// Returns the devices that hear of an event, given the account as the event left it.
pub fn audience(account: Account, entry: Entry) -> List<Recipient> {
  // **Removals.** A removed device hears of it, whatever its standing and whoever removed it.
  claim if entry.event is :remove(removed, _) and account.devices.any(it => it.name == removed) {
    result.any(it => it.device == removed)
  }

  // **Attempts.** Every device hears of one, or of its outcome, unless it was removed 30 days or
  // more before.
  claim if entry.event is :recover(_) | :grant(_) | :deny(_) {
    every device in account.devices {
      if not (device.removed_at is some(at) and entry.at - at >= 30 * 24h) {
        result.any(it => it.device == device.name)
      }
    }
  }

  // **Nobody else.** Each recipient is one of those, and comes with its own standing at the event.
  claim every recipient in result {
    any position, device in account.devices {
      recipient.device == device.name
        and hears_of(device, entry)
        and recipient.standing == trust.standing_at(account.devices, position, entry.at)
    }
  }

  match entry.event {
    :recover(_) | :grant(_) | :deny(_) =>
      everyone(account, entry.at).filter(it => it.standing is not :gone)
    :remove(removed, _) => everyone(account, entry.at).filter(it => it.device == removed)
    :open(..) | :add(..) | :vouch(..) | :confirm(_) | :suspect(_) | :lift(_) => []
  }
}

fn everyone(account: Account, at: Moment) -> List<Recipient> {
  standings = trust.standings(account, at)
  List.filled_by(account.devices.size, i => Recipient {
    device: account.devices[i].name,
    standing: standings[i],
  })
}

// ## How much each is told

// What a notice is about, which is the same for every device that hears of it.
pub type Incident =
  | recovery(details: Attempt)
  | removal(remover: Name?)
  | grant(attempt: Number, details: Attempt)
  | denial(attempt: Number)

pub type Disclosure =
  | full    // It has the attempt's contact and origin.
  | object  // It has an objection code, and no contact details.
  | bare    // It only says what kind of thing happened, and when.

// A notice may be read long after its event, so it's limited by the device's standing at both
// times. A thief gains nothing by reading late, whether it has settled or been found out since.
// `then` is the standing at the event, except that for a grant it's doubtful unless the device was
// established at the attempt. `State.standing_then` works it out.
pub table disclosure(incident: Incident, then: Standing, at_reading: Standing) -> Disclosure {
  :recovery(_) or :grant(..)  | :established                | :established => :full
  :recovery(_) or :removal(_) | :established or :may_object | :may_object  => :object
  _                           | _                           | _            => :bare
}

// All that one device could be told of one event. Only `line` gives any of it out.
pub type Notice {
  pub readonly number: Number,
  at: Moment,
  incident: Incident,
  standing_then: Standing,
  code: Code,
}

pub fn Notice.new(
  number: Number,
  at: Moment,
  take incident: Incident,
  standing_then: Standing,
  take code: Code,
) -> Notice {
  Notice { number, at, incident, standing_then, code }
}

pub spec fn Notice.is_made_of(
  self,
  at: Moment,
  incident: Incident,
  standing_then: Standing,
  code: Code,
) -> Bool {
  @at == at and @incident == incident and @standing_then == standing_then and @code == code
}

// The line that's sent to a device that has this standing now.
pub fn Notice.line(self, standing: Standing) -> Text {
  spec is_trusted = @standing_then is :established and standing is :established
  spec may_object = @standing_then is :established | :may_object and standing is :may_object

  // **Attempts.** A trusted device gets the details, and one that may object gets its code.
  claim if @incident is :recovery(details) {
    if is_trusted {
      result == "NOTICE {@number} {@at} recovery full {details.contact} {details.origin}"
    } else if may_object {
      result == "NOTICE {@number} {@at} recovery object {@code}"
    } else {
      result == "NOTICE {@number} {@at} recovery bare"
    }
  }

  // **Removals.** Only a device that may object gets its code, and learns who removed it.
  claim if @incident is :removal(remover) {
    if may_object {
      result == "NOTICE {@number} {@at} removal object {@code}{events.by_phrase(remover)}"
    } else {
      result == "NOTICE {@number} {@at} removal bare"
    }
  }

  // **Grants.** Every device learns which attempt was granted, and a trusted one gets its details.
  claim if @incident is :grant(attempt, details) {
    if is_trusted {
      result == "NOTICE {@number} {@at} granted {attempt} to {details.contact} {details.origin}"
    } else {
      result == "NOTICE {@number} {@at} granted {attempt}"
    }
  }

  // **Denials.** Every device gets the same line, which says only which attempt was denied.
  claim if @incident is :denial(attempt) { result == "NOTICE {@number} {@at} denied {attempt}" }

  heading = "NOTICE {@number} {@at}"
  match (@incident, disclosure(@incident, @standing_then, standing)) {
    (:recovery(details), :full) => "{heading} recovery full {details.contact} {details.origin}"
    (:recovery(_), :object) => "{heading} recovery object {@code}"
    (:recovery(_), :bare) => "{heading} recovery bare"
    (:removal(remover), :object) => "{heading} removal object {@code}{events.by_phrase(remover)}"
    (:removal(_), :full | :bare) => "{heading} removal bare"
    (:grant(attempt, details), :full) =>
      "{heading} granted {attempt} to {details.contact} {details.origin}"
    (:grant(attempt, _), :object | :bare) => "{heading} granted {attempt}"
    (:denial(attempt), _) => "{heading} denied {attempt}"
  }
}

// ## Who may object

// The two ways to object to a notice. Either is saved as an objection.
pub type Protest =
  | object(Code)  // A removed device gives the code that it was sent.
  | dispute       // An established device needs none.

pub fn Notice.check_objection(self, standing: Standing, code: Code) {
  // **Objections.** One is accepted exactly when its device is being offered that code.
  claim succeeds
    == (@incident is :recovery(_) | :removal(_)
      and standing is :may_object
      and @standing_then is :established | :may_object
      and code == @code)

  if disclosure(@incident, @standing_then, standing) is not :object { fail Refusal.no_chance }
  if not values.is_same_code(code, @code) { fail Refusal.wrong_code }
}

pub fn Notice.check_dispute(self, standing: Standing) {
  // **Disputes.** One is accepted exactly when its device would be sent the attempt's details.
  claim succeeds
    == (@incident is :recovery(_) and @standing_then is :established and standing is :established)

  if @incident is not :recovery(_) { fail Refusal.no_chance }
  if disclosure(@incident, @standing_then, standing) is not :full { fail Refusal.no_chance }
}
