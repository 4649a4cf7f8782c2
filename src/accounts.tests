import ./examples { add, after, key_hash }

fn refusal_of(events: [events.Event]) -> Refusal? {
  _ = after(events) catch reason { return reason }
  none
}

test "a vouch is kept with who gave it, and when" {
  account = after([add("laptop", "phone"), add("tablet", none), :vouch("tablet", "phone")])
  expect account.devices[0].vouches_given
    == [Vouch { device: 1, at: examples.day(0) }, Vouch { device: 2, at: examples.day(0) }]
}

test "a name is never used again, even after its device is removed" {
  expect refusal_of([add("phone", none)]) == :exists
  expect refusal_of([:remove("phone", none), add("phone", none)]) == :exists
  expect refusal_of([:remove("phone", none), :open("tablet", key_hash("tablet"))]) == :exists
}

test "a device can't vouch for itself, or twice for another" {
  expect refusal_of([:vouch("phone", "phone")]) == :same
  expect refusal_of([add("laptop", "laptop")]) == :same
  expect refusal_of([add("laptop", "phone"), :vouch("laptop", "phone")]) == :exists
}

test "a removed device can't vouch, be vouched for or be removed again" {
  event = each(
    add("tablet", "laptop"),
    :vouch("phone", "laptop"),
    :vouch("laptop", "phone"),
    :remove("laptop", "phone"),
  )
  expect refusal_of([add("laptop", none), :remove("laptop", "laptop"), event]) == :removed
}

test "a device that was never added can't vouch, be vouched for or be removed" {
  event = each(add("laptop", "ghost"), :vouch("ghost", "phone"), :remove("ghost", "phone"))
  expect refusal_of([event]) == :no_device
}

test "a removal is taken even if its remover has been removed, or was never added" {
  removal: Event = :remove("phone", each("laptop", "ghost"))
  expect refusal_of([add("laptop", none), :remove("laptop", "laptop"), removal]) is none
}

test "a full account takes no more devices, but one can still be removed" {
  filling = List.filled_by(max_devices - 1, i => add("device-{i}", "phone"))
  expect refusal_of(filling + [add("one-more", none)]) == :full
  expect refusal_of(filling + [:remove("phone", "device-0")]) is none
}

test "an account with its fill of vouches still takes a new device and its first vouch" {
  var filling = List.filled_by(130, i => add("device-{i}", none))
  for i in 0..max_vouches {
    filling.push(:vouch("device-{i % 50}", "device-{50 + i / 50}"))
  }

  expect refusal_of(filling + [:vouch("phone", "device-0")]) == :full
  expect refusal_of(filling + [add("laptop", "phone")]) is none
}

test "suspicion is final" {
  expect refusal_of([add("laptop", none), :suspect("laptop"), :confirm("laptop")]) == :suspect
  expect refusal_of([:suspect("phone"), :suspect("phone")]) == :exists
}

test "an event may be dated at its account's latest event or at the clock, but not outside them" {
  account = after([])
  (latest, now) = (examples.day(0), examples.day(1))
  for at in [latest, now] { expect account.time_of_next_event(at, now) == at }
  expect account.time_of_next_event(latest - 1us, now) fails :order
  expect account.time_of_next_event(now + 1us, now) fails :future
}

// ## Making room

fn Account.take_all(edit self, events: [Event]) {
  for event in events { @apply(Entry { at: examples.day(0), event }) }
}

// How many of these events the account would take before it's full.
fn Account.room_for(self, events: [Event]) -> Int {
  var account = copy self
  for taken, event in events {
    account.take_all([event]) catch :full { return taken }
  }

  events.size
}

fn dismissal(device: Name) -> List<Event> { [:suspect(device), :remove(device, none)] }

fn additions(prefix: Str, count: Size) -> List<Event> {
  List.filled_by(count, i => add("{prefix}-{i}", none))
}

// Adds 64 devices, which then make that many vouches among themselves.
fn clique(prefix: Str, vouches: Size) -> List<Event> {
  additions(prefix, 64) + List.filled_by(
    vouches,
    i => Event.vouch("{prefix}-{(i + 1 + i / 64) % 64}", "{prefix}-{i % 64}"),
  )
}

type Puppet = a | b | c

type Verdict = suspect(Puppet) | remove(Puppet)

test "a full account gets back just the room of those that are marked and removed" (
  vouches: Set<(Puppet, Puppet)>,
  verdicts: Set<Verdict>,
) {
  set_time_limit(120s)  // Each case fills an account.
  pairs = vouches.keys().filter(((device, voucher)) => device != voucher)
  var account = after(Puppet.all.map(puppet => add(puppet.name, none)))
  account.take_all(pairs.map(((device, voucher)) => Event.vouch(device.name, voucher.name)))
  account.take_all(clique("other", 4_000 - pairs.size))
  account.take_all(additions("spare", 1_000 - account.devices.size))

  account.take_all(verdicts.keys().map(verdict => match verdict {
    :suspect(puppet) => Event.suspect(puppet.name)
    :remove(puppet) => Event.remove(puppet.name, none)
  }))

  dismissed = Puppet.all.filter(it => verdicts.has(:suspect(it)) and verdicts.has(:remove(it)))
  expect account.room_for(additions("new", 10)) == dismissed.size
  expect account.room_for(List.filled_by(10, i => Event.vouch("spare-{i}", "phone")))
    == pairs.count(((device, voucher)) => dismissed.has(device) or dismissed.has(voucher))
}

test "an account takes 3,000 devices in all, however many are marked and removed" {
  var account = after([])
  for i in 0..2_995 {
    account.take_all([add("puppet-{i}", none)][..] + dismissal("puppet-{i}"))
  }

  expect account.room_for(additions("new", 10)) == 4
}

test "an account takes 12,000 vouches in all, and then only a new device's first" {
  var account = after([add("laptop", none)])
  for prefix in ["a", "b", "c"] {
    account.take_all(clique(prefix, 4_000))
    for i in 0..64 { account.take_all(dismissal("{prefix}-{i}")) }
  }

  expect account.room_for([:vouch("laptop", "phone")]) == 0
  expect account.room_for([add("tablet", "phone"), :suspect("laptop"), :remove("laptop", none)])
    == 3
}
