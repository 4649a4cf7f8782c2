// Why a request was refused. The client gets "ERR" and the case's name.
pub type Refusal =
  | unknown  // It isn't a command, or has the wrong number of words.
  | bad      // One of its words is malformed.
  | denied   // The token or the key is wrong.
  | exists   // That has been recorded already.

// Such a client may be guessing, or speaking another protocol, so its later lines mustn't run.
pub fn Refusal.ends_connection(self) -> Bool { self is :unknown | :denied }
