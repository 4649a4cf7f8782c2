// The rules that every change to the saved data has to follow.
part of state

// This isn't tested as the broker runs. It's proved of a new store, and after every change.
pub spec fn State.is_valid(self) -> Bool {
  every name: Name {
    if @accounts.row(name) is some(account) { accounts.has_unique_names(account.devices) }
  }
}

pub proof fn new_state_is_valid() { claim State().is_valid() }

pub State is saved_state.Stored {
  // This runs after every change, and nothing is saved if a rule is broken. Each rule is also
  // proved, for every change that the program can make.
  fn rules(before: State, after: State, edit tx: saved_state.Tx) {
    history_is_fixed = after.history.all_old_rows(before.history, _ => false)
    kept_history = tx.keeps_rule("an event is never changed or removed", history_is_fixed)
    proved require kept_history

    notices_are_fixed = after.notices.all_old_rows(before.notices, _ => false)
    kept_notices = tx.keeps_rule("a notice is never changed or removed", notices_are_fixed)
    proved require kept_notices

    objections_are_fixed = after.objections.all_old_rows(before.objections, _ => false)
    kept_objections =
      tx.keeps_rule("an objection is never changed or removed", objections_are_fixed)
    proved require kept_objections

    outcomes_are_fixed = after.outcomes.all_old_rows(before.outcomes, _ => false)
    kept_outcomes = tx.keeps_rule("an outcome is never changed or removed", outcomes_are_fixed)
    proved require kept_outcomes

    lifts_are_fixed = after.lifts.all_old_rows(before.lifts, _ => false)
    kept_lifts = tx.keeps_rule("a lifted objection is never revived", lifts_are_fixed)
    proved require kept_lifts

    removals_are_told = after.accounts.all_changes(before.accounts, (name, old_row, row) => {
      old_account = old_row else return true
      row is some(account) and after.has_told_removals(name, old_account, account)
    })

    kept_removals =
      tx.keeps_rule("a device keeps its key, and gets a notice of its removal", removals_are_told)
    proved require kept_removals

    events_are_told = after.history.all_changes(before.history, ((name, number), _, row) => {
      row is some(entry) and after.has_told_event(name, number, entry)
    })

    kept_events = tx.keeps_rule("an event is saved with all of its notices", events_are_told)
    proved require kept_events

    // These would be slow to test, so they're only proved.
    if not tx.skips_proof {
      proved require if before.is_valid() { after.is_valid() }
      proved require after.has_earned_notices(before)
      proved require after.has_earned_outcomes(before)
      proved require if before.is_valid() { after.keeps_objections_standing(before) }
    }
  }
}

fn State.has_told_removals(self, name: Name, was: Account, account: Account) -> Bool {
  claim result
    == (account.devices.size >= was.devices.size and every position, old_device in was.devices {
      device = account.devices[position]
      device.name == old_device.name
        and device.key == old_device.key
        and (device.removed_at == old_device.removed_at
          or @notices.row((name, device.name, account.event_count)) is not none)
    })

  for position, old_device in was.devices {
    device = account.devices.get(position) else return false
    if device.name != old_device.name or device.key != old_device.key { return false }

    is_newly_removed = device.removed_at != old_device.removed_at
    if is_newly_removed and not @notices.has((name, device.name, account.event_count)) {
      return false
    }
  }

  true
}

fn State.has_told_event(self, name: Name, number: Number, entry: Entry) -> Bool {
  claim result
    == (@accounts.row(name) is some(account) and every device in account.devices {
      if notices.hears_of(device, entry) { @notices.row((name, device.name, number)) is not none }
    })

  account = @accounts.get(name) else return false
  for device in account.devices {
    if notices.hears_of(device, entry) and not @notices.has((name, device.name, number)) {
      return false
    }
  }

  true
}

// Whether each new notice is for a device that's to hear of a new event, and has the standing that
// this very device had at that event.
spec fn State.has_earned_notices(self, before: State) -> Bool {
  every key: NoticeKey {
    if before.notices.row(key) is none and @notices.row(key) is some(saved) {
      @accounts.row(key.0) is some(account)
        and before.history.row((key.0, key.2)) is none
        and @history.row((key.0, key.2)) is some(entry)
        and any position, device in account.devices {
          device.name == key.1
            and notices.hears_of(device, entry)
            and saved.standing_at_event == trust.standing_at(account.devices, position, entry.at)
        }
    }
  }
}

// The entry that this change added to the end of that account's history, if any.
spec fn State.new_entry(self, before: State, name: Name) -> Entry? {
  key = (name, (try @accounts.row(name)).event_count)
  if before.history.row(key) is none { @history.row(key) } else { none }
}

// Whether each new outcome is an attempt's, by the team's ruling, and no grant is within 72 hours.
spec fn State.has_earned_outcomes(self, before: State) -> Bool {
  every key: (Name, Number) {
    if before.outcomes.row(key) is none and @outcomes.row(key) is some(outcome) {
      before.is_open(key.0, key.1) and @new_entry(before, key.0) is some(entry) and match outcome {
        :granted => entry.event == :grant(key.1) and before.has_waited(key.0, key.1, entry.at)
        :denied => entry.event == :deny(key.1)
      }
    }
  }
}

// Whether each objection that stood still does, unless the team lifted it or marked its own device.
spec fn State.keeps_objections_standing(self, before: State) -> Bool {
  every id: Int {
    if before.objections.row(id) is some(it) and before.stands(it.account, id) {
      @stands(it.account, id)
        or (@new_entry(before, it.account) is some(entry)
          and (entry.event == :lift(id) or entry.event == :suspect(it.device)))
    }
  }
}
