type Account = ann | bo | cy
type Position = Int where 0 <= it <= 11
type Step = sit(Account, Position) | leave(Account, ticket: u8)

// Returns the ticket. The seat is kept until something takes it.
fn Holders.keep_seat(edit self, account: Name, position: Size) -> Int {
  seat = @sit(account, position)
  ticket = seat.ticket
  seat.cancel_cleanup()
  ticket
}

fn Holders.seated(self) -> List<(Name, Size)> {
  @by_account.entry_list().flat_map(it => it.value.map(holder => (it.key, holder.position)))
}

with Seats = Holders(8)

test "a device always gets a seat, and takes another's only when none is free" (steps: List<Step>) {
  var holders = Holders(8)
  for step in steps {
    before = Set.of(holders.seated())
    match step {
      :sit(account, position) => {
        ticket = holders.keep_seat(account.name, position)
        expect holders.holds(account.name, ticket)

        is_new = not before.has((account.name, position))
        lost = before.difference(Set.of(holders.seated()))
        expect lost.size == if is_new and before.size == 7 { 1 } else { 0 }
      }
      :leave(account, ticket) => {
        was_held = holders.holds(account.name, ticket)
        holders.leave(account.name, ticket)
        expect not holders.holds(account.name, ticket)
        expect holders.seated().size == before.size - if was_held { 1 } else { 0 }
      }
    }

    expect holders.taken == holders.seated().size and holders.taken <= 7
    expect Set.of(holders.seated()).size == holders.taken
  }
}

// The seats are all taken, by accounts with one each, and then by these devices.
fn full_after(arrivals: [(Account, Position)]) -> Holders {
  var holders = Holders(8)
  for i in 0..7 { _ = holders.keep_seat("account-{i}", 0) }
  for (account, position) in arrivals { _ = holders.keep_seat(account.name, position) }
  holders
}

test "newer devices never push out their account's oldest, whoever else is seated" (
  earlier: List<(Account, Position)>,
  newer: List<Position>,
) {
  var holders = full_after(earlier)
  oldest = holders.keep_seat("ann", 0)
  for position in newer { _ = holders.keep_seat("ann", position + 1) }
  expect holders.holds("ann", oldest)
}

test "any device has time to hear, whoever signs in before and after it" (
  earlier: List<(Account, Position)>,
  later: List<(Account, Position)>,
) {
  var holders = full_after(earlier)
  newest = holders.keep_seat("ann", 999)
  for (account, position) in later.first_items(3) { _ = holders.keep_seat(account.name, position) }
  expect holders.holds("ann", newest)
}

test "even an account's newest device keeps its seat until half of the others have gone" {
  var holders = Holders(8)
  for position in 0..7 { _ = holders.keep_seat("ann", position) }
  newest = holders.keep_seat("ann", 999)
  for position in 7..10 { _ = holders.keep_seat("ann", position) }
  expect holders.holds("ann", newest)

  _ = holders.keep_seat("ann", 10)
  expect not holders.holds("ann", newest)
}

test "when each account has one seat, the one that has sat longest goes" {
  var holders = Holders(8)
  for i in 0..10 { _ = holders.keep_seat("account-{i}", 0) }
  expect holders.by_account.keys().sorted() == List.filled_by(7, i => "account-{i + 3}")
}
