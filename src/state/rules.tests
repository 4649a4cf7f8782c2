// These tests break each rule in `State.rules` on purpose, which `State.record` never does.
import ../examples { add, after, day, key_hash }

const attempt: Event = :recover(events.Attempt { contact: "thief@example.com", origin: "Lisbon" })

// Returns whether the rules allow this edit. Ann's laptop has been removed, and Bo has had an
// attempt denied and an objection lifted.
fn is_allowed(make_edit: fn(edit State) fails Refusal) -> Bool {
  var before = State {}
  for event in [:open("phone", key_hash("phone")), add("laptop", none), :remove("laptop", none)] {
    _ = before.record("ann", event, none, day(0))
  }

  for event in [:open("phone", key_hash("phone")), attempt, :deny(2)] {
    _ = before.record("bo", event, none, day(0))
  }

  before.objections.insert(1, Objection { at: day(0), account: "ann", device: "laptop", event: 3 })
  before.objections.insert(2, Objection { at: day(0), account: "bo", device: "phone", event: 2 })
  _ = before.record("bo", :lift(2), none, day(0))

  var changed = copy before, tx = saved_state.fake_tx("", day(0))
  make_edit(edit changed)
  saved_state.run_rules(before, changed, edit tx)
  tx.broken_rule is none
}

test "a device can't be removed without a notice" {
  expect is_allowed(state => {
    _ = state.record("ann", :remove("phone", none), none, day(0))
  })

  unannounced = after([add("laptop", none), :remove("laptop", none), :remove("phone", none)])
  expect not is_allowed(state => state.accounts.put("ann", unannounced))
}

test "an attempt can't be saved without a notice for each device, even a recently removed one" {
  expect is_allowed(state => { _ = state.record("ann", attempt, none, day(0)) })

  left_out = each("phone", "laptop")
  expect not is_allowed(state => {
    _ = state.record("ann", attempt, none, day(29))
    state.notices.remove(("ann", left_out, 4))
  })
}

test "a device can't be forgotten, or given another key" {
  expect not is_allowed(state => state.accounts.remove("ann"))
  expect not is_allowed(state => state.accounts.put("ann", after([])))

  rekeyed = after([:add("laptop", key_hash("thief"), none), :remove("laptop", none)])
  expect not is_allowed(state => state.accounts.put("ann", rekeyed))
}

test "no event, notice or objection can be removed" {
  expect not is_allowed(state => state.objections.remove(1))
  expect not is_allowed(state => state.history.remove(("ann", 3)))
  expect not is_allowed(state => state.notices.remove(("ann", "laptop", 3)))
}

test "an outcome can't be changed or removed" {
  expect not is_allowed(state => state.outcomes.put(("bo", 2), :granted))
  expect not is_allowed(state => state.outcomes.remove(("bo", 2)))
}

test "a lifted objection can't be revived" { expect not is_allowed(state => state.lifts.remove(2)) }
