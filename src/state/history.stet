// Records the feed's events, each with its notices, and lists them.
part of state

// How much a device is told of an event, if it reads its notice at once.
pub data Told { device: Name, disclosure: Disclosure }

pub data Recorded { number: Number, audience: List<Told> }

// Applies an event, adds it to the account's history, and saves its notices. It happened at
// `stated_time` if there is one, and otherwise now. If this fails, discard the State.
pub fn State.record(
  edit self,
  name: Name,
  event: Event,
  stated_time: Moment?,
  now: Moment,
) -> Recorded {
  // **Refusals.** An event is taken exactly when it's allowed, unless an objection holds a grant.
  claim if (old self).is_valid() {
    is_allowed = (old self).allows(name, event, stated_time, now)
    may_be_held = event is :grant(_) and any id: Int { (old self).stands(name, id) }
    if succeeds { is_allowed } else { not is_allowed or may_be_held }
  }

  // **Recording.** It's added to its account's history, and changes just what it says.
  claim if succeeds {
    @has_recorded(old self, name, result.number, Entry { at: stated_time else now, event })
      and @has_saved_ruling(name, event)
  }

  // **No hiding.** Whoever is behind it, and whatever they did first, a device that's on an account
  // hears that it's being removed.
  claim if (old self).is_valid()
      and stated_time is none
      and event is :remove(removed, _)
      and old @accounts.row(name) is some(was)
      and was.devices.any(device => device.name == removed and device.removed_at is none) {
    succeeds and @notices.row((name, removed, result.number)) is not none
  }

  // **Grants.** Whatever dates the events have, the clock shows that the 72 hours are over. The
  // reply lists a device as full if it was established at the attempt and the grant, or else bare.
  claim if succeeds and event is :grant(attempt) {
    (old self).has_waited(name, attempt, now) and every it in result.audience {
      is_trusted = @was_established_at(name, it.device, attempt)
        and @was_established_at(name, it.device, result.number)
      if is_trusted { it.disclosure is :full } else { it.disclosure is :bare }
    }
  }

  var account = if event is :open(..) and not @accounts.has(name) {
    Account()
  } else {
    @account(name)
  }

  entry = Entry { at: account.time_of_next_event(stated_time, now), event }
  account.apply(entry)

  number = account.event_count
  @apply_ruling(name, number, entry)

  audience = notices.audience(account, entry)
  save_notices(edit @notices, name, number, audience)
  @history.insert((name, number), entry)
  @accounts.put(name, account)

  incident = @incident(name, event) else return Recorded { number, audience: [] }
  Recorded { number, audience: audience.map(recipient => @told(name, recipient, incident)) }
}

// Whether nothing but an objection could rule this event out.
spec fn State.allows(self, name: Name, event: Event, stated_time: Moment?, now: Moment) -> Bool {
  account = @accounts.row(name) else Account()
  (event is :open(..) or @accounts.row(name) is not none)
    and (if stated_time is some(at) { account.allows_date(at, now) })
    and accounts.accepts(account.devices, event)
    and @allows_ruling(name, event, stated_time else now)
}

// Whether the entry got its account's next number, and changed that account as it says, and no
// other.
spec fn State.has_recorded(self, before: State, name: Name, number: Number, entry: Entry) -> Bool {
  was = before.accounts.row(name) else Account()
  number == was.event_count + 1
    and @history.row((name, number)) == entry
    and @history.differs_only_at(before.history, (name, number))
    and @accounts.differs_only_at(before.accounts, name)
    and if before.is_valid() {
      @accounts.row(name) is some(account)
        and accounts.is_outcome(was.devices, entry, account.devices)
        and account.latest_event_at == entry.at
        and account.event_count == number
    }
}

fn State.told(self, name: Name, recipient: Recipient, incident: Incident) -> Told {
  claim result.device == recipient.device
  claim if incident is :grant(attempt, _) {
    is_trusted =
      @was_established_at(name, recipient.device, attempt) and recipient.standing is :established
    if is_trusted { result.disclosure is :full } else { result.disclosure is :bare }
  }

  Recipient { device, standing } = recipient
  then = @standing_then(name, device, incident, standing)
  Told { device, disclosure: notices.disclosure(incident, then, standing) }
}

fn save_notices(edit saved: Notices, name: Name, number: Number, audience: [Recipient]) {
  claim every recipient in audience {
    saved.row((name, recipient.device, number))?.standing_at_event == recipient.standing
  }

  claim adds_only_for(old saved, saved, name, number, audience)

  for recipient in audience {
    invariant adds_only_for(old saved, saved, name, number, audience)

    saved.insert((name, recipient.device, number), SavedNotice {
      standing_at_event: recipient.standing,
      code: values.random_code(),
    })
  }
}

// Whether each row is as it was, or is a new one for a recipient, with that recipient's standing.
spec fn adds_only_for(
  before: Notices,
  after: Notices,
  name: Name,
  number: Number,
  audience: [Recipient],
) -> Bool {
  every key: NoticeKey {
    after.row(key) == before.row(key)
      or (before.row(key) is none and any recipient in audience {
        key == (name, recipient.device, number)
          and after.row(key)?.standing_at_event == recipient.standing
      })
  }
}

pub fn State.history_after(self, name: Name, after: Number) -> List<(Number, Entry)> {
  if not @accounts.has(name) { fail Refusal.no_account }
  @history.all()
    .under(name)
    .after((name, after))
    .limit(page_size)
    .map(row => (row.key().1, row.value()))
}
