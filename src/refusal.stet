// Why a request was refused. The client gets "ERR" and the case's name.
pub type Refusal =
  | unknown       // It isn't a command, or has the wrong number of words.
  | long          // The line is too long.
  | bad           // One of its words is malformed.
  | denied        // The token or the key is wrong.
  | busy          // Too many wrong tokens have come from that address, so try later.
  | exists        // That has been recorded already.
  | no_account    // There's no such account.
  | no_device     // The account never had such a device.
  | removed       // The device has been removed.
  | suspect       // A suspect can't be confirmed.
  | same          // A device can't vouch for itself.
  | full          // The account has its quota of devices or vouches.
  | future        // The event's time hasn't come yet.
  | order         // The event's time is before that of the event that it would follow.
  | no_attempt    // That event isn't an attempt on the account.
  | ended         // The attempt has been granted or denied already.
  | held          // A standing objection holds the attempt.
  | early         // The attempt was made under 72 hours before the grant.
  | no_objection  // That isn't an objection on the account.
  | no_chance     // The device has no such notice, or may not object to it or dispute it now.
  | wrong_code    // That isn't the notice's objection code.

// Such a client may be guessing, or speaking another protocol, so its later lines mustn't run.
pub fn Refusal.ends_connection(self) -> Bool { self is :unknown | :long | :denied | :busy }
