// Reads one device's notices.
part of state

// A device that stops reading holds its page in memory, so that's smaller. See `talk.options`.
const notice_page_size = 10

// Whether it's made of what was saved for this device, and of that event in its own account.
spec fn State.is_own_notice(self, who: SignedIn, notice: Notice) -> Bool {
  @notices.row((who.account, who.device, notice.number)) is some(saved)
    and @history.row((who.account, notice.number)) is some(entry)
    and notice.is_about(
      notice.number,
      entry,
      saved.standing_at_event,
      saved.code,
      @saved_facts_of_grant(who, entry.event),
    )
}

// For a grant, these are the details of that very attempt, and this device's own standing at it.
spec fn State.saved_facts_of_grant(self, who: SignedIn, event: Event) -> Granted? {
  :grant(number) = event else return none
  :recover(attempt) = (try @history.row((who.account, number))).event else return none
  Granted {
    details: attempt,
    standing_at_attempt: @notices.row((who.account, who.device, number))?.standing_at_event,
  }
}

spec fn State.was_established_at(self, name: Name, device: Name, event: Number) -> Bool {
  @notices.row((name, device, event))?.standing_at_event is some(:established)
}

pub fn State.has_notice_after(self, who: SignedIn, after: Number) -> Bool {
  not @notice_numbers_after(who, after, 1).is_empty()
}

pub fn State.notices_after(self, who: SignedIn, after: Number) -> List<Notice> {
  // **Pages.** A device gets only its own notices, in order.
  claim every notice in result { @is_own_notice(who, notice) }
  claim every i in 1..result.size { result[i - 1].number < result[i].number }

  @notice_numbers_after(who, after, notice_page_size)
    .map(number => @notice(who, number) else panic("it was just listed"))
}

// What a device is sent for these notices. They may have been read from an earlier State.
pub fn State.lines_for(self, who: SignedIn, page: [Notice], now: Moment) -> List<Text> {
  claim if succeeds {
    result.size == page.size and any standing: Standing {
      @has_standing(who, now, standing)
        and every i, notice in page { result[i] == notice.line(standing) }
    }
  }

  standing = @standing_of(who, now)
  page.map(notice => notice.line(standing))
}

fn State.notice_numbers_after(self, who: SignedIn, after: Number, limit: Int) -> List<Number> {
  claim every i in 1..result.size { result[i - 1] < result[i] }

  @notices.all()
    .under((who.account, who.device))
    .after((who.account, who.device, after))
    .limit(limit)
    .keys()
    .map(key => key.2)
}

fn State.notice(self, who: SignedIn, number: Number) -> Notice? {
  claim if result is some(notice) { notice.number == number and @is_own_notice(who, notice) }

  saved = try @notices.get((who.account, who.device, number))
  entry = @history.get((who.account, number)) else panic("a notice is saved with its event")
  granted = if entry.event is :grant(attempt) { @granted(who, attempt) } else { none }
  Notice.about(number, entry, saved.standing_at_event, saved.code, granted)
}

fn State.granted(self, who: SignedIn, number: Number) -> Granted {
  some(:recover(attempt)) =
    @history.get((who.account, number))?.event else panic("only an attempt can be granted")
  Granted {
    details: attempt,
    standing_at_attempt: @standing_at_event(who.account, who.device, number),
  }
}

// Returns none if the device didn't hear of that event.
fn State.standing_at_event(self, name: Name, device: Name, event: Number) -> Standing? {
  @notices.get((name, device, event))?.standing_at_event
}
