// Records the feed's events, each with its notices, and lists them.
part of state

// How much a device is told of an event, if it reads its notice at once.
pub data Told { device: Name, disclosure: Disclosure }

pub data Recorded { number: Number, audience: List<Told> }

// Applies an event, adds it to the account's history, and saves its notices. It happened at
// `stated_time` if there is one, and otherwise now. If this fails, discard the State.
pub fn State.record(
  edit self,
  name: Name,
  event: Event,
  stated_time: Moment?,
  now: Moment,
) -> Recorded {
  spec was = old @accounts.row(name) else Account()
  spec expected = Entry { at: stated_time else now, event }

  // **Recording.** An event is refused only for a listed reason. Otherwise it gets the next number
  // in its account's history, and changes that account as it says, and no other.
  claim if (old self).is_valid() and event is not :grant(_) {
    succeeds
      == ((event is :open(..) or old @accounts.row(name) is not none)
        and (if stated_time is some(at) { was.allows_date(at, now) })
        and accounts.accepts(was.devices, event)
        and (old self).allows_ruling(name, event))
  }

  // **Granting.** It takes an open attempt that's 72 hours old, and only an objection stops it
  // then.
  claim if (old self).is_valid() and event is :grant(attempt) {
    is_due = old @accounts.row(name) is not none
      and (if stated_time is some(at) { was.allows_date(at, now) })
      and (old self).is_open(name, attempt)
      and (old self).has_waited(name, attempt, expected.at)
    if succeeds {
      is_due
    } else {
      not is_due or any id: Int { (old self).stands(name, id) }
    }
  }

  // Whatever dates the grant and earlier events have, the clock shows that the 72 hours are over.
  claim if succeeds and event is :grant(attempt) {
    old @history.row((name, attempt)) is some(made) and now - made.at >= 72h
  }

  // **No hiding.** Whoever is behind it, and whatever they did first, a device that's on an account
  // hears that it's being removed.
  claim if (old self).is_valid()
      and stated_time is none
      and event is :remove(removed, _)
      and was.devices.any(device => device.name == removed and device.removed_at is none) {
    succeeds and @notices.row((name, removed, result.number)) is not none
  }

  claim if succeeds and (old self).is_valid() {
    @accounts.row(name) is some(account)
      and accounts.is_outcome(was.devices, expected, account.devices)
      and account.latest_event_at == expected.at
      and account.event_count == result.number
  }

  claim if succeeds {
    result.number == was.event_count + 1
      and @history.row((name, result.number)) == expected
      and @history.differs_only_at(old @history, (name, result.number))
      and @accounts.differs_only_at(old @accounts, name)
  }

  // **Rulings.** Each is saved as the team gave it, so it can't be given again.
  claim if succeeds {
    match event {
      :grant(attempt) => @outcomes.row((name, attempt)) is some(:granted)
      :deny(attempt) => @outcomes.row((name, attempt)) is some(:denied)
      :lift(id) => @lifts.row(id) is not none
      else => true
    }
  }

  // **A grant's reply.** It lists a device as full exactly when that device was established at both
  // the attempt and the grant, and otherwise as bare.
  claim if succeeds and event is :grant(attempt) {
    every it in result.audience {
      is_trusted = @was_established_at(name, it.device, attempt)
        and @was_established_at(name, it.device, result.number)
      if is_trusted { it.disclosure is :full } else { it.disclosure is :bare }
    }
  }

  var account = if event is :open(..) and not @accounts.has(name) {
    Account()
  } else {
    @account(name)
  }

  entry = Entry { at: account.time_of_next_event(stated_time, now), event }
  account.apply(entry)

  number = account.event_count
  match event {
    :grant(attempt) => {
      against = @objections_to_removals(name) + @objections_to(name, attempt)
      @grant(name, attempt, entry.at, against)
    }
    :deny(attempt) => @deny(name, attempt)
    :lift(objection) => @lift(name, objection, number)
    :open(..) | :add(..) | :vouch(..) | :remove(..) | :confirm(_) | :suspect(_) | :recover(_) => {}
  }

  audience = notices.audience(account, entry)
  save_notices(edit @notices, name, number, audience)
  @history.insert((name, number), entry)
  @accounts.put(name, account)

  incident = @incident(name, event) else return Recorded { number, audience: [] }
  Recorded { number, audience: audience.map(recipient => @told(name, recipient, incident)) }
}

fn State.told(self, name: Name, recipient: Recipient, incident: Incident) -> Told {
  claim result.device == recipient.device
  claim if incident is :grant(attempt, _) {
    is_trusted =
      @was_established_at(name, recipient.device, attempt) and recipient.standing is :established
    if is_trusted { result.disclosure is :full } else { result.disclosure is :bare }
  }

  Recipient { device, standing } = recipient
  then = @standing_then(name, device, incident, standing)
  Told { device, disclosure: notices.disclosure(incident, then, standing) }
}

fn save_notices(edit saved: Notices, name: Name, number: Number, audience: [Recipient]) {
  claim every recipient in audience {
    saved.row((name, recipient.device, number))?.standing_at_event == recipient.standing
  }

  claim adds_only_for(old saved, saved, name, number, audience)

  for recipient in audience {
    invariant adds_only_for(old saved, saved, name, number, audience)

    saved.insert((name, recipient.device, number), SavedNotice {
      standing_at_event: recipient.standing,
      code: values.random_code(),
    })
  }
}

// Whether each row is as it was, or is a new one for a recipient, with that recipient's standing.
spec fn adds_only_for(
  before: Notices,
  after: Notices,
  name: Name,
  number: Number,
  audience: [Recipient],
) -> Bool {
  every key: NoticeKey {
    after.row(key) == before.row(key)
      or (before.row(key) is none and any recipient in audience {
        key == (name, recipient.device, number)
          and after.row(key)?.standing_at_event == recipient.standing
      })
  }
}

pub fn State.history_after(self, name: Name, after: Number) -> List<(Number, Entry)> {
  if not @accounts.has(name) { fail Refusal.no_account }
  @history.all()
    .under(name)
    .after((name, after))
    .limit(page_size)
    .map(row => (row.key().1, row.value()))
}
