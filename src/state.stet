// The saved data, and the rules that every change to it has to follow.
part attempts, proofs/privacy

import server/saved_state
import server/store
import ./accounts { Account }
import ./events { Entry, Event, Number, Outcome }
import ./notices { Disclosure, Granted, Notice, Recipient }
import ./refusal { Refusal }
import ./trust { Standing }
import ./values { Code, KeyHash, Name }

// The most rows that one read returns.
pub const page_size = 100

// A device that stops reading holds its page in memory, so that's smaller. See `talk.options`.
const notice_page_size = 10

// That a device is to hear of an event. Its words are chosen when it's read.
data SavedNotice { standing_at_event: Standing, code: Code }

// A notice's key is its account, its device and its event's number.
type NoticeKey = (Name, Name, Number)

type Notices = store.Table<NoticeKey, SavedNotice, store.OnDisk>

// Objections are kept apart from the history, so that a device can't put the feed's events out of
// order. They're numbered from 1, across all accounts.
pub data Objection { at: Moment, account: Name, device: Name, event: Number }

data ObjectionIndexes { notice: store.Index<NoticeKey>, event: store.Index<(Name, Number)> }

ObjectionIndexes is store.Indexes<Int, Objection> {
  fn add_keys(edit self, _id: Int, objection: Objection) {
    @notice.add_unique((objection.account, objection.device, objection.event))
    @event.add((objection.account, objection.event))
  }
}

data HistoryIndexes { attempt: store.Index<(Name, Number)>, removal: store.Index<Name> }

HistoryIndexes is store.Indexes<(Name, Number), Entry> {
  fn add_keys(edit self, key: (Name, Number), entry: Entry) {
    if entry.event is :recover(_) { @attempt.add(key) }
    if entry.event is :remove(..) { @removal.add(key.0) }
  }
}

pub type State {
  accounts: store.Table<Name, Account> = store.Table(),
  history: store.Table<(Name, Number), Entry, store.OnDisk, HistoryIndexes> = store.Table(),
  notices: Notices = store.Table(),
  objections: store.Table<Int, Objection, store.OnDisk, ObjectionIndexes> = store.Table(),
  outcomes: store.Table<(Name, Number), Outcome, store.OnDisk> = store.Table(),  // by attempt
  lifts: store.Table<Int, Number, store.OnDisk> = store.Table(),  // the event, by objection
}

pub State is store.Tables

pub const database = saved_state.Database<State>.new()

pub fn State.new() -> State { State {} }

// This isn't tested as the broker runs. It's proved of a new store, and after every change.
pub spec fn State.is_valid(self) -> Bool {
  every name: Name {
    if @accounts.row(name) is some(account) { accounts.has_unique_names(account.devices) }
  }
}

pub proof fn new_state_is_valid() { claim State().is_valid() }

pub State is saved_state.Stored {
  // This runs after every change, and nothing is saved if a rule is broken. Each rule is also
  // proved, for every change that the program can make.
  fn rules(before: State, after: State, edit tx: saved_state.Tx) {
    history_is_fixed = after.history.all_old_rows(before.history, _ => false)
    kept_history = tx.keeps_rule("an event is never changed or removed", history_is_fixed)
    proved require kept_history

    notices_are_fixed = after.notices.all_old_rows(before.notices, _ => false)
    kept_notices = tx.keeps_rule("a notice is never changed or removed", notices_are_fixed)
    proved require kept_notices

    objections_are_fixed = after.objections.all_old_rows(before.objections, _ => false)
    kept_objections =
      tx.keeps_rule("an objection is never changed or removed", objections_are_fixed)
    proved require kept_objections

    outcomes_are_fixed = after.outcomes.all_old_rows(before.outcomes, _ => false)
    kept_outcomes = tx.keeps_rule("an outcome is never changed or removed", outcomes_are_fixed)
    proved require kept_outcomes

    lifts_are_fixed = after.lifts.all_old_rows(before.lifts, _ => false)
    kept_lifts = tx.keeps_rule("a lifted objection is never revived", lifts_are_fixed)
    proved require kept_lifts

    removals_are_told = after.accounts.all_changes(before.accounts, (name, old_row, row) => {
      old_account = old_row else return true
      row is some(account) and after.has_told_removals(name, old_account, account)
    })

    kept_removals =
      tx.keeps_rule("a device keeps its key, and gets a notice of its removal", removals_are_told)
    proved require kept_removals

    events_are_told = after.history.all_changes(before.history, ((name, number), _, row) => {
      row is some(entry) and after.has_told_event(name, number, entry)
    })

    kept_events = tx.keeps_rule("an event is saved with all of its notices", events_are_told)
    proved require kept_events

    // These would be slow to test, so they're only proved.
    if not tx.skips_proof {
      proved require if before.is_valid() { after.is_valid() }
      proved require after.has_earned_notices(before)
      proved require after.has_earned_outcomes(before)
      proved require if before.is_valid() { after.keeps_objections_standing(before) }
    }
  }
}

// Whether each new notice is for a device that's to hear of a new event, and has the standing that
// this very device had at that event.
spec fn State.has_earned_notices(self, before: State) -> Bool {
  every key: NoticeKey {
    if before.notices.row(key) is none and @notices.row(key) is some(saved) {
      @accounts.row(key.0) is some(account)
        and before.history.row((key.0, key.2)) is none
        and @history.row((key.0, key.2)) is some(entry)
        and any position, device in account.devices {
          device.name == key.1
            and notices.hears_of(device, entry)
            and saved.standing_at_event == trust.standing_at(account.devices, position, entry.at)
        }
    }
  }
}

// The entry that this change added to the end of that account's history, if any.
spec fn State.new_entry(self, before: State, name: Name) -> Entry? {
  key = (name, (try @accounts.row(name)).event_count)
  if before.history.row(key) is none { @history.row(key) } else { none }
}

// Whether each new outcome is an attempt's, by the team's ruling, and no grant is within 72 hours.
spec fn State.has_earned_outcomes(self, before: State) -> Bool {
  every key: (Name, Number) {
    if before.outcomes.row(key) is none and @outcomes.row(key) is some(outcome) {
      before.is_open(key.0, key.1) and @new_entry(before, key.0) is some(entry) and match outcome {
        :granted => entry.event == :grant(key.1) and before.has_waited(key.0, key.1, entry.at)
        :denied => entry.event == :deny(key.1)
      }
    }
  }
}

// Whether each objection that stood still does, unless the team lifted it or marked its own device.
spec fn State.keeps_objections_standing(self, before: State) -> Bool {
  every id: Int {
    if before.objections.row(id) is some(it) and before.stands(it.account, id) {
      @stands(it.account, id)
        or (@new_entry(before, it.account) is some(entry)
          and (entry.event == :lift(id) or entry.event == :suspect(it.device)))
    }
  }
}

fn State.has_told_removals(self, name: Name, was: Account, account: Account) -> Bool {
  claim result
    == (account.devices.size >= was.devices.size and every position, old_device in was.devices {
      device = account.devices[position]
      device.name == old_device.name
        and device.key == old_device.key
        and (device.removed_at == old_device.removed_at
          or @notices.row((name, device.name, account.event_count)) is not none)
    })

  for position, old_device in was.devices {
    device = account.devices.get(position) else return false
    if device.name != old_device.name or device.key != old_device.key { return false }

    is_newly_removed = device.removed_at != old_device.removed_at
    if is_newly_removed and not @notices.has((name, device.name, account.event_count)) {
      return false
    }
  }

  true
}

fn State.has_told_event(self, name: Name, number: Number, entry: Entry) -> Bool {
  claim result
    == (@accounts.row(name) is some(account) and every device in account.devices {
      if notices.hears_of(device, entry) { @notices.row((name, device.name, number)) is not none }
    })

  account = @accounts.get(name) else return false
  for device in account.devices {
    if notices.hears_of(device, entry) and not @notices.has((name, device.name, number)) {
      return false
    }
  }

  true
}

// ## What the feed may do

pub fn State.account(self, name: Name) -> Account {
  @accounts.get(name) else fail Refusal.no_account
}

// How much a device is told of an event, if it reads its notice at once.
pub data Told { device: Name, disclosure: Disclosure }

pub data Recorded { number: Number, audience: List<Told> }

// Applies an event, adds it to the account's history, and saves its notices. It happened at
// `stated_time` if there is one, and otherwise now. If this fails, discard the State.
pub fn State.record(
  edit self,
  name: Name,
  event: Event,
  stated_time: Moment?,
  now: Moment,
) -> Recorded {
  spec was = old @accounts.row(name) else Account()
  spec expected = Entry { at: stated_time else now, event }

  // **Recording.** An event is refused only for a listed reason. Otherwise it gets the next number
  // in its account's history, and changes that account as it says, and no other.
  claim if (old self).is_valid() and event is not :grant(_) {
    succeeds
      == ((event is :open(..) or old @accounts.row(name) is not none)
        and (if stated_time is some(at) { was.allows_date(at, now) })
        and accounts.accepts(was.devices, event)
        and (old self).allows_ruling(name, event))
  }

  // **Granting.** It takes an open attempt that's 72 hours old, and only an objection stops it
  // then.
  claim if (old self).is_valid() and event is :grant(attempt) {
    is_due = old @accounts.row(name) is not none
      and (if stated_time is some(at) { was.allows_date(at, now) })
      and (old self).is_open(name, attempt)
      and (old self).has_waited(name, attempt, expected.at)
    if succeeds {
      is_due
    } else {
      not is_due or any id: Int { (old self).stands(name, id) }
    }
  }

  // Whatever dates the grant and earlier events have, the clock shows that the 72 hours are over.
  claim if succeeds and event is :grant(attempt) {
    old @history.row((name, attempt)) is some(made) and now - made.at >= 72h
  }

  // **No hiding.** Whoever is behind it, and whatever they did first, a device that's on an account
  // hears that it's being removed.
  claim if (old self).is_valid()
      and stated_time is none
      and event is :remove(removed, _)
      and was.devices.any(device => device.name == removed and device.removed_at is none) {
    succeeds and @notices.row((name, removed, result.number)) is not none
  }

  claim if succeeds and (old self).is_valid() {
    @accounts.row(name) is some(account)
      and accounts.is_outcome(was.devices, expected, account.devices)
      and account.latest_event_at == expected.at
      and account.event_count == result.number
  }

  claim if succeeds {
    result.number == was.event_count + 1
      and @history.row((name, result.number)) == expected
      and @history.differs_only_at(old @history, (name, result.number))
      and @accounts.differs_only_at(old @accounts, name)
  }

  // **Rulings.** Each is saved as the team gave it, so it can't be given again.
  claim if succeeds {
    match event {
      :grant(attempt) => @outcomes.row((name, attempt)) is some(:granted)
      :deny(attempt) => @outcomes.row((name, attempt)) is some(:denied)
      :lift(id) => @lifts.row(id) is not none
      else => true
    }
  }

  // **A grant's reply.** It lists a device as full exactly when that device was established at both
  // the attempt and the grant, and otherwise as bare.
  claim if succeeds and event is :grant(attempt) {
    every it in result.audience {
      is_trusted = @was_established_at(name, it.device, attempt)
        and @was_established_at(name, it.device, result.number)
      if is_trusted { it.disclosure is :full } else { it.disclosure is :bare }
    }
  }

  var account = if event is :open(..) and not @accounts.has(name) {
    Account()
  } else {
    @account(name)
  }

  entry = Entry { at: account.time_of_next_event(stated_time, now), event }
  account.apply(entry)

  number = account.event_count
  match event {
    :grant(attempt) => {
      against = @objections_to_removals(name) + @objections_to(name, attempt)
      @grant(name, attempt, entry.at, against)
    }
    :deny(attempt) => @deny(name, attempt)
    :lift(objection) => @lift(name, objection, number)
    :open(..) | :add(..) | :vouch(..) | :remove(..) | :confirm(_) | :suspect(_) | :recover(_) => {}
  }

  audience = notices.audience(account, entry)
  save_notices(edit @notices, name, number, audience)
  @history.insert((name, number), entry)
  @accounts.put(name, account)
  Recorded { number, audience: audience.map(recipient => @told(name, recipient, event)) }
}

spec fn State.was_established_at(self, name: Name, device: Name, event: Number) -> Bool {
  @notices.row((name, device, event))?.standing_at_event is some(:established)
}

fn State.told(self, name: Name, recipient: Recipient, event: Event) -> Told {
  claim result.device == recipient.device
  claim if event is :grant(attempt) {
    is_trusted =
      @was_established_at(name, recipient.device, attempt) and recipient.standing is :established
    if is_trusted { result.disclosure is :full } else { result.disclosure is :bare }
  }

  Recipient { device, standing } = recipient
  disclosure: Disclosure = match event {
    :grant(attempt) =>
      notices.grant_disclosure(@standing_at_event(name, device, attempt), standing, standing)
    :deny(_) => :bare
    else => notices.disclosure(standing, standing)
  }

  Told { device, disclosure }
}

fn save_notices(edit saved: Notices, name: Name, number: Number, audience: [Recipient]) {
  claim every recipient in audience {
    saved.row((name, recipient.device, number))?.standing_at_event == recipient.standing
  }

  claim adds_only_for(old saved, saved, name, number, audience)

  for recipient in audience {
    invariant adds_only_for(old saved, saved, name, number, audience)

    saved.insert((name, recipient.device, number), SavedNotice {
      standing_at_event: recipient.standing,
      code: values.random_code(),
    })
  }
}

// Whether each row is as it was, or is a new one for a recipient, with that recipient's standing.
spec fn adds_only_for(
  before: Notices,
  after: Notices,
  name: Name,
  number: Number,
  audience: [Recipient],
) -> Bool {
  every key: NoticeKey {
    after.row(key) == before.row(key)
      or (before.row(key) is none and any recipient in audience {
        key == (name, recipient.device, number)
          and after.row(key)?.standing_at_event == recipient.standing
      })
  }
}

pub fn State.history_after(self, name: Name, after: Number) -> List<(Number, Entry)> {
  if not @accounts.has(name) { fail Refusal.no_account }
  @history.all()
    .under(name)
    .after((name, after))
    .limit(page_size)
    .map(row => (row.key().1, row.value()))
}

pub fn State.objections_after(self, after: Int) -> List<(Int, Objection)> {
  @objections.all().after(after).limit(page_size).to_list()
}

// ## What a device may do

// A device that has shown its key. Keys are never changed, so this holds for good.
pub check SignedIn {
  pub account: Name,
  pub device: Name,
  pub position: Size,
  pub latest_event: Number,  // Its account's, when it signed in.
}

pub fn State.sign_in(self, account: Name, device: Name, key: KeyHash) -> SignedIn? {
  // **Signing in.** It takes that device's own key, and works even after the device is removed.
  claim (result is not none)
    == (@accounts.row(account) is some(row)
      and any it in row.devices { it.name == device and it.key == key })
  claim if result is some(who) {
    who.account == account
      and who.device == device
      and @accounts.row(account) is some(row)
      and row.devices.get(who.position)?.name == device
      and who.latest_event == row.event_count
  }

  saved = try @accounts.get(account)
  position = try saved.position_with_key(device, key)
  SignedIn { account, device, position, latest_event: saved.event_count }
}

// Whether that's this device's standing, when the clock reads that time.
spec fn State.has_standing(self, who: SignedIn, now: Moment, standing: Standing) -> Bool {
  @accounts.row(who.account) is some(account)
    and trust.has_standing(account.devices, who.device, now, standing)
}

fn State.standing_of(self, who: SignedIn, now: Moment) -> Standing {
  claim succeeds
    == (@accounts.row(who.account) is some(account)
      and accounts.has_device(account.devices, who.device))
  claim if succeeds { @has_standing(who, now, result) }

  trust.standing_of(@account(who.account), who.device, now)
}

// Whether this device has a notice of that event with that code, and may object to it.
spec fn State.offers(self, who: SignedIn, event: Number, code: Code, now: Moment) -> Bool {
  @notices.row((who.account, who.device, event)) is some(saved)
    and saved.code == code
    and saved.standing_at_event is :established | :may_object
    and @history.row((who.account, event))?.event is some(:recover(_) | :remove(..))
    and @has_standing(who, now, :may_object)
}

// Saves a removed device's objection to its removal, or to an attempt.
pub fn State.object(edit self, who: SignedIn, event: Number, code: Code, now: Moment) {
  // **Objecting.** It works exactly when it's offered, and can only save that one objection.
  claim if (old self).is_valid() { succeeds == (old self).offers(who, event, code, now) }
  claim identical(self, State { ..old self, objections: @objections })
  claim every id: Int {
    @objections.row(id) == old @objections.row(id)
      or (succeeds
        and @objections.row(id)
          == Objection { at: now, account: who.account, device: who.device, event })
  }

  notice = @notice(who, event) else fail Refusal.no_chance
  notice.check_objection(@standing_of(who, now), code)
  @save_objection(who, event, now)
}

// Whether this device has a notice of that event, which would be full if it were sent now.
spec fn State.shows_details(self, who: SignedIn, event: Number, now: Moment) -> Bool {
  @notices.row((who.account, who.device, event))?.standing_at_event is some(:established)
    and @history.row((who.account, event))?.event is some(:recover(_))
    and @has_standing(who, now, :established)
}

// Saves an established device's objection to an attempt, which needs no code.
pub fn State.dispute(edit self, who: SignedIn, event: Number, now: Moment) {
  // **Disputing.** It works exactly when the notice is full, and can only save that one objection.
  claim if (old self).is_valid() { succeeds == (old self).shows_details(who, event, now) }
  claim identical(self, State { ..old self, objections: @objections })
  claim every id: Int {
    @objections.row(id) == old @objections.row(id)
      or (succeeds
        and @objections.row(id)
          == Objection { at: now, account: who.account, device: who.device, event })
  }

  notice = @notice(who, event) else fail Refusal.no_chance
  notice.check_dispute(@standing_of(who, now))
  @save_objection(who, event, now)
}

// To repeat an objection changes nothing, so a retry is safe.
fn State.save_objection(edit self, who: SignedIn, event: Number, now: Moment) {
  if @objections.find(it => it.notice, (who.account, who.device, event)) is not none { return }

  objection = Objection { at: now, account: who.account, device: who.device, event }
  @objections.insert(@objections.size() + 1, objection)
}

// Whether it's made of what was saved for this device, and of that event in its own account.
spec fn State.is_own_notice(self, who: SignedIn, notice: Notice) -> Bool {
  @notices.row((who.account, who.device, notice.number)) is some(saved)
    and @history.row((who.account, notice.number)) is some(entry)
    and notice.is_about(
      notice.number,
      entry,
      saved.standing_at_event,
      saved.code,
      @saved_facts_of_grant(who, entry.event),
    )
}

// For a grant, these are the details of that very attempt, and this device's own standing at it.
spec fn State.saved_facts_of_grant(self, who: SignedIn, event: Event) -> Granted? {
  :grant(number) = event else return none
  :recover(attempt) = (try @history.row((who.account, number))).event else return none
  Granted {
    details: attempt,
    standing_at_attempt: @notices.row((who.account, who.device, number))?.standing_at_event,
  }
}

pub fn State.has_notice_after(self, who: SignedIn, after: Number) -> Bool {
  not @notice_numbers_after(who, after, 1).is_empty()
}

pub fn State.notices_after(self, who: SignedIn, after: Number) -> List<Notice> {
  // **Pages.** A device gets only its own notices, in order.
  claim every notice in result { @is_own_notice(who, notice) }
  claim every i in 1..result.size { result[i - 1].number < result[i].number }

  @notice_numbers_after(who, after, notice_page_size)
    .map(number => @notice(who, number) else panic("it was just listed"))
}

// What a device is sent for these notices. They may have been read from an earlier State.
pub fn State.lines_for(self, who: SignedIn, page: [Notice], now: Moment) -> List<Text> {
  claim if succeeds {
    result.size == page.size and any standing: Standing {
      @has_standing(who, now, standing)
        and every i, notice in page { result[i] == notice.line(standing) }
    }
  }

  standing = @standing_of(who, now)
  page.map(notice => notice.line(standing))
}

fn State.notice_numbers_after(self, who: SignedIn, after: Number, limit: Int) -> List<Number> {
  claim every i in 1..result.size { result[i - 1] < result[i] }

  @notices.all()
    .under((who.account, who.device))
    .after((who.account, who.device, after))
    .limit(limit)
    .keys()
    .map(key => key.2)
}

fn State.notice(self, who: SignedIn, number: Number) -> Notice? {
  claim if result is some(notice) { notice.number == number and @is_own_notice(who, notice) }

  saved = try @notices.get((who.account, who.device, number))
  entry = @history.get((who.account, number)) else panic("a notice is saved with its event")
  granted = if entry.event is :grant(attempt) { @granted(who, attempt) } else { none }
  Notice.about(number, entry, saved.standing_at_event, saved.code, granted)
}

fn State.granted(self, who: SignedIn, number: Number) -> Granted {
  some(:recover(attempt)) =
    @history.get((who.account, number))?.event else panic("only an attempt can be granted")
  Granted {
    details: attempt,
    standing_at_attempt: @standing_at_event(who.account, who.device, number),
  }
}

// Returns none if the device didn't hear of that event.
fn State.standing_at_event(self, name: Name, device: Name, event: Number) -> Standing? {
  @notices.get((name, device, event))?.standing_at_event
}
