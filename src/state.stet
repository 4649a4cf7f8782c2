// The saved data. Each job that's done with it has a part of its own.
part state/rules, state/history, state/attempts, state/devices, state/inbox, state/objections
part proofs/privacy

import server/saved_state
import server/store
import ./accounts { Account }
import ./events { Attempt, Entry, Event, Number, Outcome }
import ./notices { Disclosure, Incident, Notice, Protest, Recipient }
import ./refusal { Refusal }
import ./trust { Standing }
import ./values { Code, KeyHash, Name }

// The most rows that one read returns.
pub const page_size = 100

// That a device is to hear of an event. Its words are chosen when it's read.
data SavedNotice { standing_at_event: Standing, code: Code }

// A notice's key is its account, its device and its event's number.
type NoticeKey = (Name, Name, Number)

type Notices = store.Table<NoticeKey, SavedNotice, store.OnDisk>

// Objections are kept apart from the history, so that a device can't put the feed's events out of
// order. They're numbered from 1, across all accounts.
pub data Objection { at: Moment, account: Name, device: Name, event: Number }

data ObjectionIndexes { notice: store.Index<NoticeKey>, event: store.Index<(Name, Number)> }

ObjectionIndexes is store.Indexes<Int, Objection> {
  fn add_keys(edit self, _id: Int, objection: Objection) {
    @notice.add_unique((objection.account, objection.device, objection.event))
    @event.add((objection.account, objection.event))
  }
}

data HistoryIndexes { attempt: store.Index<(Name, Number)>, removal: store.Index<Name> }

HistoryIndexes is store.Indexes<(Name, Number), Entry> {
  fn add_keys(edit self, key: (Name, Number), entry: Entry) {
    if entry.event is :recover(_) { @attempt.add(key) }
    if entry.event is :remove(..) { @removal.add(key.0) }
  }
}

pub type State {
  accounts: store.Table<Name, Account> = store.Table(),
  history: store.Table<(Name, Number), Entry, store.OnDisk, HistoryIndexes> = store.Table(),
  notices: Notices = store.Table(),
  objections: store.Table<Int, Objection, store.OnDisk, ObjectionIndexes> = store.Table(),
  outcomes: store.Table<(Name, Number), Outcome, store.OnDisk> = store.Table(),  // by attempt
  lifts: store.Table<Int, Number, store.OnDisk> = store.Table(),  // the event, by objection
}

pub State is store.Tables

pub const database = saved_state.Database<State>.new()

pub fn State.new() -> State { State {} }

pub fn State.account(self, name: Name) -> Account {
  @accounts.get(name) else fail Refusal.no_account
}
