// Works out how far each of an account's devices is trusted, from who vouched for whom, and when.
part proofs/trust

import graph
import ./accounts { Account, Device, Vouch }
import ./values { Name }

pub const settling_period = 7 * 24h
pub const objection_period = 30 * 24h

pub type Standing =
  | established  // It's told everything.
  | doubtful     // It gets bare notices.
  | may_object   // It was removed recently, and gets a chance to object.
  | gone         // It was removed long ago, and gets no new notices.

// Trust passes along chains of vouches, and never through a suspect. These are the two kinds of
// chain that matter.
type Backing =
  // It starts at a confirmed device, and each vouch had settled by `now`. A device needs this to
  // be established.
  | firm(now: Moment)
  // It may also start at a device that joined on nobody's word, and its vouches may be new. A
  // device that lacks even this is a suspect, or depends solely on the word of suspects.
  | loose

fn Backing.starts_at(self, device: Device) -> Bool {
  not device.is_suspect and (device.is_confirmed or (self is :loose and device.joined_alone))
}

fn Backing.follows(self, devices: [Device], vouch: Vouch) -> Bool {
  not devices[vouch.device].is_suspect and match self {
    :firm(now) => now - vouch.at >= settling_period
    :loose => true
  }
}

// The positions of some devices, each of which vouched for the next.
spec data Chain { positions: [Int] }

spec fn is_link(devices: [Device], backing: Backing, voucher: Int, device: Int) -> Bool {
  0 <= voucher < devices.size and any vouch in devices[voucher].vouches_given {
    vouch.device == device
      and (backing is not :firm(_) or (backing is :firm(now) and now - vouch.at >= 7 * 24h))
  }
}

// What README.md calls a chain, in its own words and not the code's.
spec fn is_chain(devices: [Device], backing: Backing, chain: Chain, to: Int) -> Bool {
  path = chain.positions
  path.size > 0
    and path[path.size - 1] == to
    and (every position in path {
      0 <= position < devices.size and not devices[position].is_suspect
    })
    and (devices[path[0]].is_confirmed or (backing is :loose and devices[path[0]].joined_alone))
    and every i in 1..path.size { is_link(devices, backing, path[i - 1], path[i]) }
}

spec fn is_backed(devices: [Device], backing: Backing, position: Int) -> Bool {
  any chain: Chain { is_chain(devices, backing, chain, position) }
}

fn Backing.vouched_for(self, devices: [Device], voucher: Size) -> List<Size> {
  require voucher < devices.size
  require every vouch in devices[voucher].vouches_given { vouch.device < devices.size }

  claim never panics
  claim every device in result { is_step(devices, self, voucher, device) }
  claim every device in 0..devices.size {
    if is_step(devices, self, voucher, device) { result.has(device) }
  }

  devices[voucher].vouches_given
    .filter(vouch => @follows(devices, vouch))
    .map(vouch => vouch.device)
}

// Returns the positions of the devices that such a chain reaches. A removed device's word still
// counts, or a thief could demote the owner's other devices by removing their voucher.
fn backed_devices(devices: [Device], backing: Backing) -> Set<Size> {
  proved require every device in devices {
    every vouch in device.vouches_given { vouch.device < devices.size }
  }

  claim every position in 0..devices.size {
    result.has(position) == is_backed(devices, backing, position)
  }

  var starts = List<Size>()
  for position, device in devices {
    invariant every start in starts { is_start(devices, backing, start) }
    invariant every start in 0..position {
      if is_start(devices, backing, start) { starts.has(start) }
    }

    if backing.starts_at(device) { starts.push(position) }
  }

  found = graph.reachable(starts, voucher => backing.vouched_for(devices, voucher))
  prove is_justified(devices, backing, found.keys())
  prove every position in found.keys() { position < devices.size }
  prove every voucher in 0..devices.size {
    every device in 0..devices.size {
      if found.has(voucher) and is_step(devices, backing, voucher, device) { found.has(device) }
    }
  } by {
    prove backing.vouched_for(devices, voucher).has(device)
  }

  proof search_is_exact(devices, backing, found)
  found
}

// README.md's table of standings, for the device at this position.
pub spec fn standing_at(devices: [Device], position: Int, now: Moment) -> Standing {
  require 0 <= position < devices.size

  match devices[position].removed_at {
    none if is_backed(devices, :firm(now), position) => :established
    some(at) if now - at >= 30 * 24h => :gone
    some(_) if is_backed(devices, :loose, position) => :may_object
    else => :doubtful
  }
}

// Whether that's the standing of a device with this name.
pub spec fn has_standing(devices: [Device], name: Name, now: Moment, standing: Standing) -> Bool {
  any position, device in devices {
    device.name == name and standing == standing_at(devices, position, now)
  }
}

// Returns each device's standing, in the order of `account.devices`. A vouch or a removal that's
// later than `now` counts as just made.
pub fn standings(account: Account, now: Moment) -> List<Standing> {
  claim result.size == account.devices.size

  // **Standing.** It follows exactly from the chains that reach a device, and from its removal.
  claim every position in 0..account.devices.size {
    result[position] == standing_at(account.devices, position, now)
  }

  // However the chains run, a suspect or a removed device is never trusted with details, and a
  // suspect or a device that's still on the account is never offered a code.
  claim every position, device in account.devices {
    (if result[position] is :established { not device.is_suspect and device.removed_at is none })
      and (if result[position] is :may_object {
        not device.is_suspect and device.removed_at is not none
      })
  }

  firm = backed_devices(account.devices, :firm(now))
  loose = backed_devices(account.devices, :loose)
  List.filled_by(account.devices.size, position => match account.devices[position].removed_at {
    none => if firm.has(position) { Standing.established } else { :doubtful }
    some(removed_at) if now - removed_at >= objection_period => :gone
    some(_) => if loose.has(position) { :may_object } else { :doubtful }
  })
}

// **Suspects.** Marking a device takes away the backing of those whose every chain includes it,
// and of no others.
pub proof fn suspect_demotes_its_dependents(
  before: [Device],
  after: [Device],
  suspect: Int,
  backing: Backing,
  position: Int,
) {
  require accounts.is_marking(before, after, suspect)

  claim is_backed(after, backing, position) == any chain: Chain {
    is_chain(before, backing, chain, position) and not chain.positions.has(suspect)
  }
}

pub fn standing_of(account: Account, device: Name, now: Moment) -> Standing {
  claim succeeds == accounts.has_device(account.devices, device)
  claim if succeeds { has_standing(account.devices, device, now, result) }

  // Whatever times the account's other events have, a removed device gets its 30 days.
  claim if succeeds and result is :gone {
    any it in account.devices {
      it.name == device and it.removed_at is some(at) and now - at >= 30 * 24h
    }
  }

  standings(account, now)[account.position_of(device)]
}
