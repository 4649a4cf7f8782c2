// What holds a recovery attempt up, and how it ends.
part of state

const waiting_period = 72h

// The most holds that are listed for one attempt.
const max_holds_listed = 10

// A standing objection, by its number in OBJECTIONS.
pub data Hold { objection: Int, device: Name }

pub type Status = ended(Outcome) | held(List<Hold>) | waiting | ready

pub data ListedAttempt { number: Number, at: Moment, status: Status }

// ## Holds

// Whether there's such an objection, and the team has neither lifted it nor marked its device.
spec fn State.stands(self, id: Int) -> Bool {
  @objections.row(id) is some(objection)
    and @lifts.row(id) is none
    and @accounts.row(objection.account) is some(account)
    and not account.devices.any(device => device.name == objection.device and device.is_suspect)
}

// Whether this objection holds that attempt, if the attempt has no outcome.
spec fn State.holds(self, id: Int, name: Name, attempt: Number) -> Bool {
  @stands(id)
    and @objections.row(id) is some(objection)
    and objection.account == name
    and (objection.event == attempt
      or @history.row((name, objection.event))?.event is some(:remove(..)))
}

fn suspects_in(account: Account) -> Set<Name> {
  Set.of(account.devices.filter_map(device => if device.is_suspect { device.name } else { none }))
}

// Returns the earliest of the standing objections to that event.
fn State.holds_from(self, name: Name, event: Number, suspects: Set<Name>) -> List<Hold> {
  var holds = List<Hold>()
  for row in @objections.all_with_key(it => it.event, (name, event)) {
    hold = Hold { objection: row.key(), device: row.value().device }
    if not suspects.has(hold.device) and not @lifts.has(hold.objection) { holds.push(hold) }
    if holds.size == max_holds_listed { break }
  }

  holds
}

// These hold each of the account's attempts that has no outcome.
fn State.holds_from_removals(self, name: Name, suspects: Set<Name>) -> List<Hold> {
  removals = @history.all_with_key(it => it.removal, name).keys()
  earliest(removals.flat_map(key => @holds_from(name, key.1, suspects)))
}

fn earliest(take holds: List<Hold>) -> List<Hold> {
  holds.sort_by(hold => hold.objection)
  holds.truncate(max_holds_listed)
  holds
}

// ## Listing

pub fn State.attempts_after(self, name: Name, after: Number, clock: Moment) -> List<ListedAttempt> {
  account = @account(name)
  suspects = suspects_in(account)
  from_removals = @holds_from_removals(name, suspects)
  page = @history.all_by(it => it.attempt).under(name).after((name, after)).limit(page_size)
  page.map(row => {
    (number, at) = (row.key().1, row.value().at)
    status: Status = match @outcomes.get((name, number)) {
      some(outcome) => :ended(outcome)
      none => open_status(
        earliest(from_removals + @holds_from(name, number, suspects)),
        waited: account.current_time(clock) - at,
      )
    }

    ListedAttempt { number, at, status }
  })
}

fn open_status(take holds: List<Hold>, waited: Duration) -> Status {
  if not holds.is_empty() {
    :held(holds)
  } else if waited < waiting_period {
    :waiting
  } else {
    :ready
  }
}

pub fn Status.describe(self) -> Text {
  match self {
    :ended(outcome) => outcome.name
    :held(holds) => "held {holds.map(it => "{it.objection}:{it.device}").join(" ")}"
    :waiting => "waiting"
    :ready => "ready"
  }
}

// ## The team's rulings

spec fn State.allows_ruling(self, name: Name, event: Event) -> Bool {
  match event {
    :deny(attempt) => @is_open(name, attempt)
    :lift(id) => @objections.row(id) is some(it) and it.account == name and @lifts.row(id) is none
    else => true
  }
}

// Whether that event is an attempt on this account, and has no outcome yet.
spec fn State.is_open(self, name: Name, attempt: Number) -> Bool {
  @history.row((name, attempt))?.event is some(:recover(_))
    and @outcomes.row((name, attempt)) is none
}

spec fn State.has_waited(self, name: Name, attempt: Number, at: Moment) -> Bool {
  @history.row((name, attempt)) is some(entry) and at - entry.at >= 72h
}

// Returns when the attempt was made, and fails unless it can still be given an outcome.
fn State.time_of_open_attempt(self, name: Name, attempt: Number) -> Moment {
  entry = @history.get((name, attempt)) else fail Refusal.no_attempt
  if entry.event is not :recover(_) { fail Refusal.no_attempt }
  if @outcomes.has((name, attempt)) { fail Refusal.ended }
  entry.at
}

// An objection holds it even if it was made after `at`, so no date gets a grant past one.
fn State.grant(edit self, name: Name, attempt: Number, at: Moment, suspects: Set<Name>) {
  waited = at - @time_of_open_attempt(name, attempt)
  holds = @holds_from_removals(name, suspects) + @holds_from(name, attempt, suspects)
  if not holds.is_empty() { fail Refusal.held }
  if waited < waiting_period { fail Refusal.early }
  @outcomes.insert((name, attempt), :granted)
}

fn State.deny(edit self, name: Name, attempt: Number) {
  _ = @time_of_open_attempt(name, attempt)
  @outcomes.insert((name, attempt), :denied)
}

fn State.lift(edit self, name: Name, id: Int, by_event: Number) {
  objection = @objections.get(id) else fail Refusal.no_objection
  if objection.account != name { fail Refusal.no_objection }
  if @lifts.has(id) { fail Refusal.exists }
  @lifts.insert(id, by_event)
}
