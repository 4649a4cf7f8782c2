// What holds a recovery attempt up, and how it ends.
part of state

const waiting_period = 72h

// The most holds that are listed for one attempt.
const max_holds_listed = 10

// A standing objection, by its number in OBJECTIONS.
pub data Hold { objection: Int, device: Name }

pub type Status = ended(Outcome) | held(List<Hold>) | waiting | ready

pub data ListedAttempt { number: Number, at: Moment, status: Status }

// ## Holds

// The prover doesn't know what an index on disk holds, so these two lookups are only tested.
fn State.objections_to(self, name: Name, event: Number) -> List<Int> {
  @objections.all_with_key(it => it.event, (name, event)).keys()
}

// These count against each of the account's attempts that has no outcome.
fn State.objections_to_removals(self, name: Name) -> List<Int> {
  removals = @history.all_with_key(it => it.removal, name).keys()
  removals.flat_map(key => @objections_to(name, key.1)).sorted()
}

spec fn State.is_suspect(self, name: Name, device: Name) -> Bool {
  @accounts.row(name) is some(account)
    and any it in account.devices { it.name == device and it.is_suspect }
}

// Whether the team has neither lifted this objection, nor marked its device on that account.
spec fn State.stands(self, name: Name, id: Int) -> Bool {
  @objections.row(id) is some(objection)
    and @lifts.row(id) is none
    and not @is_suspect(name, objection.device)
}

fn State.suspects_on(self, name: Name) -> Set<Name> {
  claim succeeds == (@accounts.row(name) is not none)
  claim if succeeds {
    every device: Name { result.has(device) == @is_suspect(name, device) }
  }

  Set.of(@account(name).devices.filter(it => it.is_suspect).map(it => it.name))
}

// Returns the first few of these objections that still stand.
fn State.holds_among(self, ids: [Int], suspects: Set<Name>) -> List<Hold> {
  claim result.is_empty() == every id in ids {
    @lifts.row(id) is not none or (@objections.row(id) is some(it) and suspects.has(it.device))
  }

  var holds = List<Hold>()
  for id in ids {
    if @lifts.has(id) { continue }

    objection = @objections.get(id) else panic("it was just listed")
    if not suspects.has(objection.device) {
      holds.push(Hold { objection: id, device: objection.device })
    }

    if holds.size == max_holds_listed { break }
  }

  holds
}

// ## Listing

pub fn State.attempts_after(self, name: Name, after: Number, now: Moment) -> List<ListedAttempt> {
  suspects = @suspects_on(name)

  // These are sifted once, for the whole page.
  to_removals = @holds_among(@objections_to_removals(name), suspects).map(it => it.objection)
  page = @history.all_by(it => it.attempt).under(name).after((name, after)).limit(page_size)
  page.map(row => {
    (number, at) = (row.key().1, row.value().at)
    status: Status = match @outcomes.get((name, number)) {
      some(outcome) => :ended(outcome)
      none => {
        against = (to_removals + @objections_to(name, number)).sorted()
        open_status(@holds_among(against, suspects), waited: now - at)
      }
    }

    ListedAttempt { number, at, status }
  })
}

fn open_status(take holds: List<Hold>, waited: Duration) -> Status {
  if not holds.is_empty() {
    :held(holds)
  } else if waited < waiting_period {
    :waiting
  } else {
    :ready
  }
}

pub fn Status.describe(self) -> Text {
  match self {
    :ended(outcome) => outcome.name
    :held(holds) => "held {holds.map(it => "{it.objection}:{it.device}").join(" ")}"
    :waiting => "waiting"
    :ready => "ready"
  }
}

// ## The team's rulings

// Does nothing if the entry isn't a ruling. `number` is its place in the account's history.
fn State.apply_ruling(edit self, name: Name, number: Number, entry: Entry) {
  match entry.event {
    :grant(attempt) => {
      against = @objections_to_removals(name) + @objections_to(name, attempt)
      @grant(name, attempt, entry.at, against)
    }
    :deny(attempt) => @deny(name, attempt)
    :lift(objection) => @lift(name, objection, number)
    :open(..) | :add(..) | :vouch(..) | :remove(..) | :confirm(_) | :suspect(_) | :recover(_) => {}
  }
}

// This leaves out holds, which `State.grant` has a claim on.
spec fn State.allows_ruling(self, name: Name, event: Event, at: Moment) -> Bool {
  match event {
    :grant(attempt) => @is_open(name, attempt) and @has_waited(name, attempt, at)
    :deny(attempt) => @is_open(name, attempt)
    :lift(id) => @objections.row(id) is some(it) and it.account == name and @lifts.row(id) is none
    else => true
  }
}

// Whether a ruling is saved as the team gave it, so that it can't be given again.
spec fn State.has_saved_ruling(self, name: Name, event: Event) -> Bool {
  match event {
    :grant(attempt) => @outcomes.row((name, attempt)) is some(:granted)
    :deny(attempt) => @outcomes.row((name, attempt)) is some(:denied)
    :lift(id) => @lifts.row(id) is not none
    else => true
  }
}

// Whether that event is an attempt on this account, and has no outcome yet.
spec fn State.is_open(self, name: Name, attempt: Number) -> Bool {
  @history.row((name, attempt))?.event is some(:recover(_))
    and @outcomes.row((name, attempt)) is none
}

spec fn State.has_waited(self, name: Name, attempt: Number, at: Moment) -> Bool {
  @history.row((name, attempt)) is some(entry) and at - entry.at >= 72h
}

// Returns when the attempt was made, and fails unless it can still be given an outcome.
fn State.time_of_open_attempt(self, name: Name, attempt: Number) -> Moment {
  claim succeeds == @is_open(name, attempt)
  claim if succeeds { @history.row((name, attempt))?.at == result }

  entry = @history.get((name, attempt)) else fail Refusal.no_attempt
  if entry.event is not :recover(_) { fail Refusal.no_attempt }
  if @outcomes.has((name, attempt)) { fail Refusal.ended }
  entry.at
}

// An objection holds it even if it was made after `at`, so no date gets a grant past one.
fn State.grant(edit self, name: Name, attempt: Number, at: Moment, against: [Int]) {
  // **Holds.** A grant that's due is refused exactly when one of these objections still stands.
  claim succeeds
    == (old @accounts.row(name) is not none
      and (old self).is_open(name, attempt)
      and (old self).has_waited(name, attempt, at)
      and not any id in against { (old self).stands(name, id) })

  waited = at - @time_of_open_attempt(name, attempt)
  if not @holds_among(against, @suspects_on(name)).is_empty() { fail Refusal.held }
  if waited < waiting_period { fail Refusal.early }
  @outcomes.insert((name, attempt), :granted)
}

fn State.deny(edit self, name: Name, attempt: Number) {
  _ = @time_of_open_attempt(name, attempt)
  @outcomes.insert((name, attempt), :denied)
}

fn State.lift(edit self, name: Name, id: Int, by_event: Number) {
  objection = @objections.get(id) else fail Refusal.no_objection
  if objection.account != name { fail Refusal.no_objection }
  if @lifts.has(id) { fail Refusal.exists }
  @lifts.insert(id, by_event)
}
