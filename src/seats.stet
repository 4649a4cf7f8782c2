// Shares out the listener's connections, so that a thief's devices can't use them up and keep the
// others from listening. A device that signs in always gets a seat. It takes over its own old one,
// since a device that reconnects has lost that connection, or else someone's if none is free.
must only panic explicitly  // A panic while the seats are being changed would end the broker.

import tasks
import server/listener
import ./state { SignedIn }
import ./values { Name }

const seat_lost = tasks.Notify.new()

pub shared port Seats = Holders { sit, leave, holds }

// One connection. `position` is its device's place in the account, so an older device's is lower.
data Holder { position: Size, ticket: Int }

pub type Holders {
  room: Int,
  by_account: Map<Name, List<Holder>> = Map(),  // Each list is in the order of its tickets.
  taken: Int = 0,
  last_ticket: Size = 0,
}

// An eighth of the listener's connections are left for feeds, and for clients that are signing in.
pub fn Holders.new(connections: Int) -> Holders {
  Holders { room: connections - connections.ceil_div(8) }
}

// However a connection ends, its Seat is dropped, and that runs the cleanup.
unique type Seat { account: Name, ticket: Int } cleanup Seats.leave(account, ticket)

fn Holders.sit(edit self, account: Name, position: Size) -> Seat {
  if @ticket_of(account, position) is some(ticket) {
    @leave(account, ticket)
  } else if @taken >= @room and @next_to_leave() is some((crowded_account, ticket)) {
    @leave(crowded_account, ticket)
  }

  @last_ticket += 1
  @taken += 1
  @by_account.get_or_insert(account, []).push(Holder { position, ticket: @last_ticket })
  Seat { account, ticket: @last_ticket }
}

fn Holders.ticket_of(self, account: Name, position: Size) -> Int? {
  (try @by_account.get(account)).first_where(holder => holder.position == position)?.ticket
}

// A connection is safe until half as many devices as there are seats have signed in after it, so
// that it has time to get its notices. This returns those of an account's that no longer are.
fn Holders.exposed(self, holders: [Holder]) -> [Holder] {
  holders[..holders.partition_point(holder => holder.ticket <= @last_ticket - @room / 2)]
}

// The account with the most exposed seats gives one up, or of several, the one that has sat
// longest. Its newest device goes, so that an older one can stay. Safe seats aren't counted, or a
// thief's could make an account look crowded while only the owner's was there to take.
fn Holders.next_to_leave(self) -> (Name, Int)? {
  crowding = @by_account.map((_, holders) => {
    first = holders.first() else panic("an account with no seats isn't kept")
    (-@exposed(holders).size, first.ticket)
  })

  most = try crowding.find_min_by(it => it)
  leaver = try @exposed(@by_account.value_at(most)).max_by(holder => holder.position)
  (@by_account.key_at(most), leaver.ticket)
}

fn Holders.leave(edit self, account: Name, ticket: Int) {
  edit holders = @by_account.get(account) else return
  at = holders.find_where(holder => holder.ticket == ticket) else return
  holders.remove(at)
  if holders.is_empty() { @by_account.swap_remove(account) }
  @taken -= 1
  seat_lost.derive(ticket).wake_all()
}

fn Holders.holds(self, account: Name, ticket: Int) -> Bool {
  @by_account.get(account) is some(holders) and holders.any(holder => holder.ticket == ticket)
}

// Runs `serve`, and cancels it if another connection takes its seat. That resets its connection,
// since an orderly close would let the client hold on to it by sending more.
pub fn while_seated<E>(who: SignedIn, serve: fn() fails E) {
  seat = Seats.sit(who.account, who.position)
  tasks.cancel_when(serve, () => {
    _ = seat_lost.derive(seat.ticket)
      .wait_until(test: () => not Seats.holds(seat.account, seat.ticket))
  }) catch e {
    if not Seats.holds(seat.account, seat.ticket) { fail listener.EndReason.aborted }
    fail e
  }
}
