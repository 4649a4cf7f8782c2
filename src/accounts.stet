// One account's devices.
import server/store
import ./values { KeyHash, Name }

pub data Device { name: Name, key: KeyHash, added_at: Moment }

pub type Account { pub readonly devices: List<Device> }

pub Account is store.Row

pub fn Account.new(first_device: Name, key: KeyHash, at: Moment) -> Account {
  Account { devices: [Device { name: first_device, key, added_at: at }] }
}
