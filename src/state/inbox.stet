// Reads one device's notices.
part of state

// A device that stops reading holds its page in memory, so that's smaller. See `talk.options`.
const notice_page_size = 10

pub fn State.has_notice_after(self, who: SignedIn, after: Number) -> Bool {
  not @notice_numbers_after(who, after, 1).is_empty()
}

pub fn State.notices_after(self, who: SignedIn, after: Number) -> List<Notice> {
  // **Pages.** A device gets only its own notices, in order.
  claim every notice in result { @is_own_notice(who, notice) }
  claim every i in 1..result.size { result[i - 1].number < result[i].number }

  @notice_numbers_after(who, after, notice_page_size)
    .map(number => @notice(who, number) else panic("it was just listed"))
}

// What a device is sent for these notices. They may have been read from an earlier State.
pub fn State.lines_for(self, who: SignedIn, page: [Notice], now: Moment) -> List<Text> {
  claim if succeeds {
    result.size == page.size and any standing: Standing {
      @has_standing(who, now, standing)
        and every i, notice in page { result[i] == notice.line(standing) }
    }
  }

  standing = @standing_of(who, now)
  page.map(notice => notice.line(standing))
}

fn State.notice_numbers_after(self, who: SignedIn, after: Number, limit: Int) -> List<Number> {
  claim every i in 1..result.size { result[i - 1] < result[i] }

  @notices.all()
    .under((who.account, who.device))
    .after((who.account, who.device, after))
    .limit(limit)
    .keys()
    .map(key => key.2)
}

// ## What one notice is made of

// Whether it's made of what was saved for this device, and of that event in its own account.
spec fn State.is_own_notice(self, who: SignedIn, notice: Notice) -> Bool {
  saved = @notices.row((who.account, who.device, notice.number)) else return false
  entry = @history.row((who.account, notice.number)) else return false
  incident = @saved_incident(who.account, entry.event) else return false
  then: Standing = match entry.event {
    :grant(attempt) if not @was_established_at(who.account, who.device, attempt) => :doubtful
    else => saved.standing_at_event
  }

  notice.is_made_of(entry.at, incident, then, saved.code)
}

// Just this event's facts. A grant's details are those of the very attempt that it granted.
spec fn State.saved_incident(self, name: Name, event: Event) -> Incident? {
  match event {
    :recover(details) => :recovery(details)
    :remove(_, remover) => :removal(remover)
    :grant(attempt) if @history.row((name, attempt))?.event is some(:recover(details)) =>
      :grant(attempt, details)
    :deny(attempt) => :denial(attempt)
    else => none
  }
}

spec fn State.was_established_at(self, name: Name, device: Name, event: Number) -> Bool {
  @notices.row((name, device, event))?.standing_at_event is some(:established)
}

fn State.notice(self, who: SignedIn, number: Number) -> Notice? {
  claim if result is some(notice) { notice.number == number and @is_own_notice(who, notice) }

  saved = try @notices.get((who.account, who.device, number))
  entry = @history.get((who.account, number)) else panic("a notice is saved with its event")
  incident = try @incident(who.account, entry.event)
  then = @standing_then(who.account, who.device, incident, saved.standing_at_event)
  Notice(number, entry.at, incident, then, saved.code)
}

// Returns none if it isn't the kind of event that devices hear of.
fn State.incident(self, name: Name, event: Event) -> Incident? {
  claim (result is not none) == (event is :recover(_) | :remove(..) | :grant(_) | :deny(_))
  claim result == @saved_incident(name, event)

  match event {
    :recover(details) => :recovery(details)
    :remove(_, remover) => :removal(remover)
    :grant(attempt) => {
      some(:recover(details)) =
        @history.get((name, attempt))?.event else panic("only an attempt can be granted")
      :grant(attempt, details)
    }
    :deny(attempt) => :denial(attempt)
    :open(..) | :add(..) | :vouch(..) | :confirm(_) | :suspect(_) | :lift(_) => none
  }
}

// The past standing that limits a device's notice, given the one that it had at the event. A grant
// repeats its attempt's details, so a device that wasn't established at that counts as doubtful.
fn State.standing_then(
  self,
  name: Name,
  device: Name,
  incident: Incident,
  at_event: Standing,
) -> Standing {
  :grant(attempt, _) = incident else return at_event
  at_attempt = @notices.get((name, device, attempt))?.standing_at_event
  if at_attempt is some(:established) { at_event } else { :doubtful }
}
