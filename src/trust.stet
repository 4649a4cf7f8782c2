// Works out how far each of an account's devices is trusted, from who vouched for whom, and when.
import graph
import ./accounts { Account, Device, Vouch }
import ./values { Name }

pub const settling_period = 7 * 24h
pub const objection_period = 30 * 24h

pub type Standing =
  | established  // It's told everything.
  | doubtful     // It gets bare notices.
  | may_object   // It was removed recently, and gets a chance to object.
  | gone         // It was removed long ago, and gets no new notices.

// Trust passes along chains of vouches, and never through a suspect. These are the two kinds of
// chain that matter.
type Backing =
  // It starts at a confirmed device, and each vouch had settled by `now`. A device needs this to
  // be established.
  | firm(now: Moment)
  // It may also start at a device that joined on nobody's word, and its vouches may be new. A
  // device that lacks even this is a suspect, or depends solely on the word of suspects.
  | loose

fn Backing.starts_at(self, device: Device) -> Bool {
  not device.is_suspect and (device.is_confirmed or (self is :loose and device.joined_alone))
}

fn Backing.follows(self, devices: [Device], vouch: Vouch) -> Bool {
  not devices[vouch.device].is_suspect and match self {
    :firm(now) => now - vouch.at >= settling_period
    :loose => true
  }
}

// Returns the positions of the devices that such a chain reaches. A removed device's word still
// counts, or a thief could demote the owner's other devices by removing their voucher.
fn backed_devices(devices: [Device], backing: Backing) -> Set<Size> {
  var starts = List<Size>()
  for position, device in devices {
    if backing.starts_at(device) { starts.push(position) }
  }

  graph.reachable(starts, voucher => {
    devices[voucher].vouches_given
      .filter(vouch => backing.follows(devices, vouch))
      .map(vouch => vouch.device)
  })
}

// Returns each device's standing, in the order of `account.devices`.
pub fn standings(account: Account, now: Moment) -> List<Standing> {
  firm = backed_devices(account.devices, :firm(now))
  loose = backed_devices(account.devices, :loose)
  List.filled_by(account.devices.size, position => match account.devices[position].removed_at {
    none => if firm.has(position) { Standing.established } else { :doubtful }
    some(removed_at) if now - removed_at >= objection_period => :gone
    some(_) => if loose.has(position) { :may_object } else { :doubtful }
  })
}

pub fn standing_of(account: Account, device: Name, clock: Moment) -> Standing {
  standings(account, account.current_time(clock))[account.position_of(device)]
}
