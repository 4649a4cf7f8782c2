import ./events { Event }
import ./examples { add, after, day }

fn heard(account: Account, event: Event, at: Moment) -> List<Text> {
  audience(account, Entry { at, event }).map(it => "{it.device} {it.standing.name}")
}

test "a recovery attempt is told to every device but those removed 30 days ago or more" {
  account = after([add("thief", none), add("laptop", "phone"), :remove("laptop", "thief")])
  attempt: Event = :recover(events.Attempt { contact: "thief@example.com", origin: "Lisbon" })
  expect heard(account, attempt, day(29))
    == ["phone established", "thief doubtful", "laptop may_object"]
  expect heard(account, attempt, day(30)) == ["phone established", "thief doubtful"]
}

test "a removal is told to the removed device alone, even if it's a suspect" {
  removal: Event = :remove("phone", "thief")
  expect heard(after([add("thief", none), removal]), removal, day(0)) == ["phone may_object"]
  expect heard(after([add("thief", none), :suspect("phone"), removal]), removal, day(0))
    == ["phone doubtful"]
}
