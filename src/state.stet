// The saved data, and the rules that every change to it has to follow.
import server/saved_state
import server/store
import ./accounts { Account }
import ./events { Entry, Event, Number }
import ./refusal { Refusal }
import ./values { Name }

// The most rows that one read returns.
pub const page_size = 100

pub type State {
  accounts: store.Table<Name, Account> = store.Table(),
  history: store.Table<(Name, Number), Entry, store.OnDisk> = store.Table(),
}

pub State is store.Tables

pub const database = saved_state.Database<State>.new()

pub State is saved_state.Stored {
  // This runs after every change, and nothing is saved if a rule is broken.
  fn rules(before: State, after: State, edit tx: saved_state.Tx) {
    history_is_fixed = after.history.all_old_rows(before.history, _ => false)
    tx.guard_rule("an event is never changed or removed", history_is_fixed)
  }
}

pub fn State.account(self, name: Name) -> Account {
  @accounts.get(name) else fail Refusal.no_account
}

// Applies an event, and adds it to the account's history. It happened at `stated_time` if there is
// one, and otherwise now. If this fails, discard the State.
pub fn State.record(
  edit self,
  name: Name,
  event: Event,
  stated_time: Moment?,
  now: Moment,
) -> Number {
  var account = if event is :open(..) and not @accounts.has(name) {
    Account()
  } else {
    @account(name)
  }

  entry = Entry { at: account.time_of_next_event(stated_time, now), event }
  account.apply(entry)

  number = account.event_count
  @history.insert((name, number), entry)
  @accounts.put(name, account)
  number
}

pub fn State.history_after(self, name: Name, after: Number) -> List<(Number, Entry)> {
  if not @accounts.has(name) { fail Refusal.no_account }
  @history.all()
    .under(name)
    .after((name, after))
    .limit(page_size)
    .map(row => (row.key().1, row.value()))
}
