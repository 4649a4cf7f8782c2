// One account's devices, and how each event changes them.
import server/store
import ./events { Entry, Event }
import ./refusal { Refusal }
import ./values { KeyHash, Name }

// These quotas never stand in the way of a removal, a suspicion or a recovery attempt. The first
// two leave out dismissed devices, and the vouches by them and for them.
pub const max_devices = 1_000
pub const max_vouches = 4_000
const max_devices_in_all = 3_000
const max_vouches_in_all = 12_000

// The word that one device gave for the device at position `device` in its account.
pub data Vouch { device: Size, at: Moment }

pub data Device {
  name: Name,
  key: KeyHash,
  joined_alone: Bool,          // Nobody vouched for it when it was added.
  is_confirmed: Bool = false,  // It opened the account, or the recovery team vouches for it.
  is_suspect: Bool = false,
  vouches_given: List<Vouch> = [],
  removed_at: Moment? = none,
}

// A thief can remove a device, but only the team can mark one, so only the team can make room.
fn Device.is_dismissed(self) -> Bool { @is_suspect and @removed_at is not none }

// A removed device keeps its place, its name and its key, so that it can still be told things and
// no newcomer can take over its notices.
pub type Account {
  pub readonly devices: List<Device> = [],
  pub readonly event_count: Int = 0,
  pub readonly latest_event_at: Moment? = none,  // Earlier events may have later times.
}
  claim every device in @devices {
    every vouch in device.vouches_given { vouch.device < @devices.size }
  }

pub Account is store.Row

pub fn Account.new() -> Account { Account {} }

pub fn Account.position_of(self, name: Name) -> Size {
  claim succeeds == has_device(@devices, name)
  claim if succeeds { result < @devices.size and @devices[result].name == name }

  @devices.find_where(device => device.name == name) else fail Refusal.no_device
}

// Returns the position of the device with that name and key. It may have been removed.
pub fn Account.position_with_key(self, name: Name, key: KeyHash) -> Size? {
  @devices.find_where(device => device.name == name and device.key.matches(key))
}

// A made-up event may be dated in the past, but not before the event that it follows.
pub spec fn Account.allows_date(self, at: Moment, now: Moment) -> Bool {
  at <= now and (if @latest_event_at is some(latest) { latest <= at })
}

pub fn Account.time_of_next_event(self, stated_time: Moment?, now: Moment) -> Moment {
  // **Time.** An event gets the date that it states, or else the clock's time.
  claim succeeds == (if stated_time is some(at) { @allows_date(at, now) })
  claim if succeeds { result == (stated_time else now) }

  // No date can put an event ahead of the clock.
  claim if succeeds { result <= now }

  at = stated_time else return now
  if at > now { fail Refusal.future }
  if @latest_event_at is some(latest) and at < latest { fail Refusal.order }
  at
}

// Whether the only difference is that the device at position `suspect` has been marked.
pub spec fn is_marking(before: [Device], after: [Device], suspect: Int) -> Bool {
  after.size == before.size and every position, was in before {
    after[position] == Device { ..was, is_suspect: was.is_suspect or position == suspect }
  }
}

// A name means one device. As a claim on Account, this would be tested at each save, which is slow.
pub spec fn has_unique_names(devices: [Device]) -> Bool {
  every later, device in devices {
    every earlier in 0..later { devices[earlier].name != device.name }
  }
}

pub spec fn has_device(devices: [Device], name: Name) -> Bool {
  any device in devices { device.name == name }
}

spec fn is_present(devices: [Device], name: Name) -> Bool {
  any device in devices { device.name == name and device.removed_at is none }
}

spec fn has_vouched(devices: [Device], voucher: Name, name: Name) -> Bool {
  any device in devices {
    device.name == voucher and any vouch in device.vouches_given {
      vouch.device < devices.size and devices[vouch.device].name == name
    }
  }
}

// How many vouches are both by and for a device that passes the test.
spec fn vouches_among(devices: [Device], test: fn(Device) -> Bool) -> Int {
  devices.sum(voucher => voucher.vouches_given.count(vouch => {
    test(voucher) and vouch.device < devices.size and test(devices[vouch.device])
  }))
}

spec fn takes_room(device: Device) -> Bool { not device.is_suspect or device.removed_at is none }

// The events that an account's devices allow, by NOTES.md's rules and README.md's quotas.
pub spec fn accepts(devices: [Device], event: Event) -> Bool {
  match event {
    :open(..) => devices.size == 0
    :add(name, _, voucher) => not has_device(devices, name)
      and devices.count(device => takes_room(device)) < 1_000
      and devices.size < 3_000
      and (if voucher is some(voucher_name) { is_present(devices, voucher_name) })
    :vouch(name, voucher) => name != voucher
      and is_present(devices, name)
      and is_present(devices, voucher)
      and not has_vouched(devices, voucher, name)
      and vouches_among(devices, device => takes_room(device)) < 4_000
      and devices.sum(device => device.vouches_given.size) < 12_000
    :remove(name, _) => is_present(devices, name)
    :confirm(name) => any device in devices {
      device.name == name and not device.is_suspect and not device.is_confirmed
    }
    :suspect(name) => any device in devices { device.name == name and not device.is_suspect }
    :recover(_) | :grant(_) | :deny(_) | :lift(_) => true
  }
}

// The name of the device that `voucher` vouches for in this event, if there is one.
spec fn vouched_for_by(event: Event, voucher: Name) -> Name? {
  match event {
    :add(name, _, some(by)) | :vouch(name, by) if by == voucher => name
    else => none
  }
}

// Whether `device` is what `was` becomes by this entry. `devices` is its account's, afterward.
spec fn is_updated(was: Device, device: Device, entry: Entry, devices: [Device]) -> Bool {
  is_removed = entry.event is :remove(removed, _) and removed == was.name
  given = was.vouches_given.size
  device.name == was.name
    and device.key == was.key
    and device.joined_alone == was.joined_alone
    and device.is_confirmed == (was.is_confirmed or entry.event == :confirm(was.name))
    and device.is_suspect == (was.is_suspect or entry.event == :suspect(was.name))
    and device.removed_at == (if is_removed { some(entry.at) } else { was.removed_at })
    and match vouched_for_by(entry.event, was.name) {
      none => device.vouches_given == was.vouches_given
      some(name) => device.vouches_given.size == given + 1
        and device.vouches_given[..given] == was.vouches_given
        and device.vouches_given[given].at == entry.at
        and devices.get(device.vouches_given[given].device)?.name == name
    }
}

// Whether the devices hold just the facts that they did before, and those that this entry states.
pub spec fn is_outcome(before: [Device], entry: Entry, after: [Device]) -> Bool {
  newcomers: [Device] = match entry.event {
    :open(name, key) => [Device { name, key, joined_alone: true, is_confirmed: true }]
    :add(name, key, voucher) => [
      Device { name, key, joined_alone: voucher is none, is_confirmed: false },
    ]
    else => []
  }

  after.size == before.size + newcomers.size
    and after[before.size..] == newcomers
    and every position, was in before { is_updated(was, after[position], entry, after) }
}

// If this fails, discard the account, since part of the event may have been applied.
pub fn Account.apply(edit self, entry: Entry) {
  // **Events.** One is refused only for a listed reason, and otherwise does just what it says.
  claim if has_unique_names(old @devices) {
    succeeds == accepts(old @devices, entry.event)
      and (if succeeds { is_outcome(old @devices, entry, @devices) })
      and has_unique_names(@devices)
  }

  claim if succeeds {
    @event_count == old @event_count + 1 and @latest_event_at == entry.at
  }

  // **Room.** Whatever a thief removes, all that the team hasn't marked still counts.
  claim if succeeds and entry.event is :add(..) {
    (old @devices).count(device => not device.is_suspect) < 1_000
  }

  claim if succeeds and entry.event is :vouch(..) {
    vouches_among(old @devices, device => not device.is_suspect) < 4_000
  }

  // Nothing clears a suspicion, even an event that fails partway.
  claim every position, was in old @devices {
    if was.is_suspect { @devices[position].is_suspect }
  }

  // No event takes a device off the list, changes its name or its key, or moves its removal.
  claim @devices.size >= old @devices.size
  claim every position, was in old @devices {
    @devices[position].name == was.name
      and @devices[position].key == was.key
      and (was.removed_at is none or @devices[position].removed_at == was.removed_at)
  }

  // A device is removed only by an event that names it, so it's in that event's audience.
  claim every position, was in old @devices {
    if @devices[position].removed_at != was.removed_at {
      entry.event is :remove(name, _) and name == was.name
    }
  }

  claim if succeeds and entry.event is :suspect(name) {
    any position, was in old @devices {
      was.name == name and is_marking(old @devices, @devices, position)
    }
  }

  match entry.event {
    :open(name, key) => {
      if not @devices.is_empty() { fail Refusal.exists }
      @add(Device { name, key, joined_alone: true, is_confirmed: true })
    }
    :add(name, key, voucher) => {
      @add(Device { name, key, joined_alone: voucher is none })
      if voucher is some(voucher_name) { @vouch(name, voucher_name, entry.at) }
    }
    :vouch(name, voucher) => {
      if not @has_room_for_vouch() { fail Refusal.full }
      @vouch(name, voucher, entry.at)
    }
    // The remover isn't checked, or a thief could hide a removal by using one that's refused.
    :remove(name, _) => {
      position = @position_of_present(name)
      @devices[position].removed_at = entry.at
    }
    :confirm(name) => {
      position = @position_of(name)
      if @devices[position].is_suspect { fail Refusal.suspect }
      if @devices[position].is_confirmed { fail Refusal.exists }
      @devices[position].is_confirmed = true
    }
    :suspect(name) => {
      position = @position_of(name)
      if @devices[position].is_suspect { fail Refusal.exists }
      @devices[position].is_suspect = true
    }
    :recover(_) | :grant(_) | :deny(_) | :lift(_) => {}
  }

  @event_count += 1
  @latest_event_at = entry.at
}

fn Account.position_of_present(self, name: Name) -> Size {
  position = @position_of(name)
  if @devices[position].removed_at is not none { fail Refusal.removed }
  position
}

fn Account.has_room_for_device(self) -> Bool {
  @devices.size < max_devices_in_all
    and @devices.count(device => not device.is_dismissed()) < max_devices
}

fn Account.has_room_for_vouch(self) -> Bool {
  in_all = @devices.sum(voucher => voucher.vouches_given.size)
  counted = @devices.sum(voucher => voucher.vouches_given.count(vouch => {
    not voucher.is_dismissed() and not @devices[vouch.device].is_dismissed()
  }))

  in_all < max_vouches_in_all and counted < max_vouches
}

fn Account.add(edit self, take device: Device) {
  proved require device.vouches_given.is_empty()

  if @devices.any(other => other.name == device.name) { fail Refusal.exists }
  if not @has_room_for_device() { fail Refusal.full }
  @devices.push(device)
}

fn Account.vouch(edit self, name: Name, voucher_name: Name, at: Moment) {
  device = @position_of_present(name)
  voucher = @position_of_present(voucher_name)
  if device == voucher { fail Refusal.same }

  edit vouches = @devices[voucher].vouches_given
  if vouches.any(vouch => vouch.device == device) { fail Refusal.exists }
  vouches.push(Vouch { device, at })
}
