// The saved data, and the rules that every change to it has to follow.
import server/saved_state
import server/store
import ./accounts { Account }
import ./refusal { Refusal }
import ./values { KeyHash, Name }

pub type State { accounts: store.Table<Name, Account> = store.Table() }

pub State is store.Tables

pub const database = saved_state.Database<State>.new()

pub State is saved_state.Stored {
  fn rules(_before: State, _after: State, edit _tx: saved_state.Tx) {}
}

pub fn State.open(edit self, name: Name, first_device: Name, key: KeyHash, now: Moment) {
  if @accounts.has(name) { fail Refusal.exists }
  @accounts.insert(name, Account(first_device, key, now))
}
