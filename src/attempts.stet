// How recovery attempts end.
part of state

// Whether that event is an attempt on this account, and has no outcome yet.
spec fn State.is_open(self, name: Name, attempt: Number) -> Bool {
  @history.row((name, attempt))?.event is some(:recover(_))
    and @outcomes.row((name, attempt)) is none
}

// Returns when the attempt was made, and fails unless it can still be given an outcome.
fn State.time_of_open_attempt(self, name: Name, attempt: Number) -> Moment {
  entry = @history.get((name, attempt)) else fail Refusal.no_attempt
  if entry.event is not :recover(_) { fail Refusal.no_attempt }
  if @outcomes.has((name, attempt)) { fail Refusal.ended }
  entry.at
}

fn State.deny(edit self, name: Name, attempt: Number) {
  _ = @time_of_open_attempt(name, attempt)
  @outcomes.insert((name, attempt), :denied)
}
