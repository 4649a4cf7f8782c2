// Gives each device one connection, so that a thief's device can't use up the listener's and keep
// the others from listening. The newest wins, since a device that reconnects has lost its old one.
import tasks
import ./state { SignedIn }

const seat_taken = tasks.Notify.new()

pub shared port Seats = Holders { sit, leave, holds }

// The ticket of each listening device's newest connection.
pub type Holders { tickets: Map<Text, Int> = Map(), last_ticket: Int = 0 }

pub fn Holders.new() -> Holders { Holders {} }

// However a connection ends, its Seat is dropped, and that runs the cleanup.
unique type Seat { device: Text, ticket: Int } cleanup Seats.leave(device, ticket)

fn Holders.sit(edit self, device: Str) -> Seat {
  @last_ticket += 1
  @tickets[device] = @last_ticket
  seat_taken.derive_from_text(device).wake_all()
  Seat { device, ticket: @last_ticket }
}

fn Holders.leave(edit self, device: Str, ticket: Int) {
  if @holds(device, ticket) { @tickets.swap_remove(device) }
}

fn Holders.holds(self, device: Str, ticket: Int) -> Bool { @tickets.get(device) == ticket }

// Runs `serve`, and cancels it if the same device connects again.
pub fn while_seated<E>(who: SignedIn, serve: fn() fails E) {
  seat = Seats.sit("{who.account} {who.device}")  // A name has no spaces.
  tasks.cancel_when(serve, () => {
    _ = seat_taken.derive_from_text(seat.device)
      .wait_until(test: () => not Seats.holds(seat.device, seat.ticket))
  })
}
