// Who a connected device is, and how far it's trusted now.
part of state

// A device that has shown its key. Keys are never changed, so this holds for good.
pub check SignedIn {
  pub account: Name,
  pub device: Name,
  pub position: Size,
  pub latest_event: Number,  // Its account's, when it signed in.
}

pub fn State.sign_in(self, account: Name, device: Name, key: KeyHash) -> SignedIn? {
  // **Signing in.** It takes that device's own key, and works even after the device is removed.
  claim (result is not none)
    == (@accounts.row(account) is some(row)
      and any it in row.devices { it.name == device and it.key == key })
  claim if result is some(who) {
    who.account == account
      and who.device == device
      and @accounts.row(account) is some(row)
      and row.devices.get(who.position)?.name == device
      and who.latest_event == row.event_count
  }

  saved = try @accounts.get(account)
  position = try saved.position_with_key(device, key)
  SignedIn { account, device, position, latest_event: saved.event_count }
}

// Whether that's this device's standing, when the clock reads that time.
spec fn State.has_standing(self, who: SignedIn, now: Moment, standing: Standing) -> Bool {
  @accounts.row(who.account) is some(account)
    and trust.has_standing(account.devices, who.device, now, standing)
}

fn State.standing_of(self, who: SignedIn, now: Moment) -> Standing {
  claim succeeds
    == (@accounts.row(who.account) is some(account)
      and accounts.has_device(account.devices, who.device))
  claim if succeeds { @has_standing(who, now, result) }

  trust.standing_of(@account(who.account), who.device, now)
}
