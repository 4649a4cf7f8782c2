// Decides who hears of an event, and how much each is told.
import ./accounts { Account, Device }
import ./events { Attempt, Entry, Number }
import ./refusal { Refusal }
import ./trust { Standing }
import ./values { Code, Name }

pub type Disclosure =
  | full    // It has the attempt's contact and origin.
  | object  // It has an objection code, and no contact details.
  | bare    // It only says what kind of thing happened, and when.

// A notice may be read long after its event, so it's limited by the device's standing at both
// times. A thief gains nothing by reading late, whether it has settled or been found out since.
pub table disclosure(at_event: Standing, at_reading: Standing) -> Disclosure {
  :established                | :established => :full
  :established or :may_object | :may_object  => :object
  _                           | _            => :bare
}

// A grant's notice repeats its attempt's details, so it's limited by the standing at the attempt
// too. That's none for a device that didn't hear of the attempt.
pub table grant_disclosure(
  at_attempt: Standing?,
  at_grant: Standing,
  at_reading: Standing,
) -> Disclosure {
  some(:established) | :established | :established => :full
  _                  | _            | _            => :bare
}

pub data Recipient { device: Name, standing: Standing }

// `device` is as the event left it. Claims and the store's rules check `audience` against this.
pub fn hears_of(device: Device, entry: Entry) -> Bool {
  match entry.event {
    :recover(_) | :grant(_) | :deny(_) =>
      not (device.removed_at is some(at) and entry.at - at >= 30 * 24h)
    :remove(removed, _) => removed == device.name
    else => false
  }
}

// Returns the devices that hear of an event, given the account as the event left it.
pub fn audience(account: Account, entry: Entry) -> List<Recipient> {
  // **Removals.** A removed device hears of it, whatever its standing and whoever removed it.
  claim if entry.event is :remove(removed, _) and account.devices.any(it => it.name == removed) {
    result.any(it => it.device == removed)
  }

  // **Attempts.** Every device hears of one, or of its outcome, unless it was removed 30 days or
  // more before.
  claim if entry.event is :recover(_) | :grant(_) | :deny(_) {
    every device in account.devices {
      if not (device.removed_at is some(at) and entry.at - at >= 30 * 24h) {
        result.any(it => it.device == device.name)
      }
    }
  }

  // **Nobody else.** Each recipient is one of those, and comes with its own standing at the event.
  claim every recipient in result {
    any position, device in account.devices {
      recipient.device == device.name
        and hears_of(device, entry)
        and recipient.standing == trust.standing_at(account.devices, position, entry.at)
    }
  }

  match entry.event {
    :recover(_) | :grant(_) | :deny(_) =>
      everyone(account, entry.at).filter(it => it.standing is not :gone)
    :remove(removed, _) => everyone(account, entry.at).filter(it => it.device == removed)
    :open(..) | :add(..) | :vouch(..) | :confirm(_) | :suspect(_) | :lift(_) => []
  }
}

fn everyone(account: Account, at: Moment) -> List<Recipient> {
  standings = trust.standings(account, at)
  List.filled_by(account.devices.size, i => Recipient {
    device: account.devices[i].name,
    standing: standings[i],
  })
}

// What one device's notice of a grant needs from the attempt that was granted.
pub data Granted { details: Attempt, standing_at_attempt: Standing? }

// What a notice is about.
pub type Incident =
  | recovery(Attempt)
  | removal(remover: Name?)
  | grant(attempt: Number, Granted)
  | denial(attempt: Number)

// All that one device could be told of one event. Only `line` decides how much of it is.
pub type Notice {
  pub readonly number: Number,
  at: Moment,
  incident: Incident,
  standing_at_event: Standing,
  code: Code,
}

// Whether the notice has just this event's facts, with this standing and code.
pub spec fn Notice.is_about(
  self,
  number: Number,
  entry: Entry,
  standing_at_event: Standing,
  code: Code,
  granted: Granted?,
) -> Bool {
  @number == number
    and @at == entry.at
    and @standing_at_event == standing_at_event
    and @code == code
    and match @incident {
      :recovery(attempt) => entry.event == :recover(attempt)
      :removal(remover) => entry.event is :remove(_, actual_remover) and actual_remover == remover
      :grant(attempt, facts) => entry.event == :grant(attempt) and granted == facts
      :denial(attempt) => entry.event == :deny(attempt)
    }
}

// Returns none if it isn't the kind of event that devices hear of. Only a grant needs `granted`.
pub fn Notice.about(
  number: Number,
  entry: Entry,
  standing_at_event: Standing,
  code: Code,
  granted: Granted?,
) -> Notice? {
  claim (result is not none) == (entry.event is :recover(_) | :remove(..) | :grant(_) | :deny(_))
  claim if result is some(notice) {
    notice.is_about(number, entry, standing_at_event, code, granted)
  }

  incident: Incident = match entry.event {
    :recover(attempt) => :recovery(attempt)
    :remove(_, remover) => :removal(remover)
    :grant(attempt) => :grant(attempt, granted else panic("a grant comes with its attempt"))
    :deny(attempt) => :denial(attempt)
    :open(..) | :add(..) | :vouch(..) | :confirm(_) | :suspect(_) | :lift(_) => return none
  }

  Notice { number, at: entry.at, incident, standing_at_event, code }
}

// The line that's sent to a device with this standing.
pub fn Notice.line(self, standing: Standing) -> Text {
  // **Bare notices.** A device that's doubtful, or was then, gets a number, a time and a kind.
  claim if standing is :doubtful | :gone or @standing_at_event is :doubtful | :gone {
    result == "NOTICE {@number} {@at} recovery bare"
      or result == "NOTICE {@number} {@at} removal bare"
      or (@incident is :grant(attempt, _) and result == "NOTICE {@number} {@at} granted {attempt}")
      or @incident is :denial(_)
  }

  // **Denials.** Every device gets the same line, which says only which attempt was denied.
  claim if @incident is :denial(attempt) { result == "NOTICE {@number} {@at} denied {attempt}" }

  // **Grants.** The details are added just for a device that's established at all three times.
  claim if @incident is :grant(attempt, granted) {
    if granted.standing_at_attempt is some(:established)
        and @standing_at_event is :established
        and standing is :established {
      Attempt { contact, origin } = granted.details
      result == "NOTICE {@number} {@at} granted {attempt} to {contact} {origin}"
    } else {
      result == "NOTICE {@number} {@at} granted {attempt}"
    }
  }

  // An established device gets the details, and one that may object gets its code.
  claim if @incident is :recovery(attempt)
      and @standing_at_event is :established
      and standing is :established {
    result == "NOTICE {@number} {@at} recovery full {attempt.contact} {attempt.origin}"
  }

  claim if @standing_at_event is :established | :may_object and standing is :may_object {
    match @incident {
      :recovery(_) => result == "NOTICE {@number} {@at} recovery object {@code}"
      :removal(remover) =>
        result == "NOTICE {@number} {@at} removal object {@code}{events.by_phrase(remover)}"
      :grant(..) | :denial(_) => true
    }
  }

  // What's left is bare, and each kind of notice says which it is.
  claim if not (@standing_at_event is :established | :may_object and standing is :may_object) {
    match @incident {
      :recovery(_) => (@standing_at_event is :established and standing is :established)
        or result == "NOTICE {@number} {@at} recovery bare"
      :removal(_) => result == "NOTICE {@number} {@at} removal bare"
      :grant(..) | :denial(_) => true
    }
  }

  heading = "NOTICE {@number} {@at}"
  match (@incident, disclosure(@standing_at_event, standing)) {
    (:recovery(attempt), :full) => "{heading} recovery full {attempt.contact} {attempt.origin}"
    (:recovery(_), :object) => "{heading} recovery object {@code}"
    (:recovery(_), :bare) => "{heading} recovery bare"
    (:removal(remover), :object) => "{heading} removal object {@code}{events.by_phrase(remover)}"
    (:removal(_), :full | :bare) => "{heading} removal bare"
    (:grant(attempt, granted), _) => match grant_disclosure(
      granted.standing_at_attempt, @standing_at_event, standing,
    ) {
      :full => "{heading} granted {attempt} to {granted.details.contact} {granted.details.origin}"
      :object | :bare => "{heading} granted {attempt}"
    }
    (:denial(attempt), _) => "{heading} denied {attempt}"
  }
}

// **Contact details.** Unless a device was established at an attempt and still is, it would be sent
// the same line whatever the attempt's details were.
pub proof fn details_are_hidden(notice: Notice, standing: Standing, other: Attempt) {
  require notice.incident is :recovery(_)
  require standing is not :established or notice.standing_at_event is not :established

  claim notice.line(standing) == Notice { ..notice, incident: :recovery(other) }.line(standing)
}

// **Codes.** Unless a device may object, it would be sent the same line whatever the code was.
pub proof fn code_is_hidden(notice: Notice, standing: Standing, other: Code) {
  require standing is not :may_object

  claim notice.line(standing) == Notice { ..notice, code: other }.line(standing)
}

// The two ways to object to a notice. Either is saved as an objection.
pub type Protest =
  | object(Code)  // A removed device gives the code that it was sent.
  | dispute       // An established device needs none.

pub fn Notice.check_objection(self, standing: Standing, code: Code) {
  // **Objections.** One is accepted exactly when its device is being offered that code.
  claim succeeds
    == (@incident is :recovery(_) | :removal(_)
      and standing is :may_object
      and @standing_at_event is :established | :may_object
      and code == @code)

  if @incident is :grant(..) | :denial(_) { fail Refusal.no_chance }
  if disclosure(@standing_at_event, standing) is not :object { fail Refusal.no_chance }
  if not values.is_same_code(code, @code) { fail Refusal.wrong_code }
}

pub fn Notice.check_dispute(self, standing: Standing) {
  // **Disputes.** One is accepted exactly when its device would be sent the attempt's details.
  claim succeeds
    == (@incident is :recovery(_)
      and @standing_at_event is :established
      and standing is :established)

  is_full = @incident is :recovery(_) and disclosure(@standing_at_event, standing) is :full
  if not is_full { fail Refusal.no_chance }
}
