import ./events { Entry }
import ./examples { add, after, day }

test "the first device is established at once, and another when its vouch is 7 days old" {
  account = after([add("laptop", "phone")])
  expect standings(account, day(7) - 1us) == [:established, :doubtful]
  expect standings(account, day(7)) == [:established, :established]
}

test "it's the age of the vouch that counts, and not that of the device" {
  var account = after([add("laptop", none)])
  account.apply(Entry { at: day(20), event: :vouch("laptop", "phone") })
  expect standings(account, day(26)) == [:established, :doubtful]
  expect standings(account, day(27)) == [:established, :established]
}

test "strangers can't establish each other, however long they wait" {
  account = after([add("thief", none), add("puppet", "thief"), :vouch("thief", "puppet")])
  expect standings(account, day(10_000)) == [:established, :doubtful, :doubtful]
}

test "a suspect demotes those that depend solely on its word, at any distance" {
  account = after([
    add("laptop", "phone"),
    add("tablet", "laptop"),
    add("watch", "tablet"),
    add("television", "laptop"),
    :vouch("television", "phone"),
    :suspect("laptop"),
  ])
  expect standings(account, day(7)) == [:established, :doubtful, :doubtful, :doubtful, :established]
}

test "a suspect's dependents can't save each other" {
  account = after([
    add("thief", "phone"),
    add("left", "thief"),
    add("right", "thief"),
    :vouch("left", "right"),
    :vouch("right", "left"),
    :suspect("thief"),
  ])
  expect standings(account, day(7)) == [:established, :doubtful, :doubtful, :doubtful]
}

test "when the first device is suspect, confirming another restores it and its dependents" {
  stolen = [add("laptop", "phone"), add("tablet", "laptop"), :suspect("phone")]
  expect standings(after(stolen), day(7)) == [:doubtful, :doubtful, :doubtful]
  expect standings(after(stolen + [:confirm("laptop")]), day(7))
    == [:doubtful, :established, :established]
}

test "a removed device may object for 30 days, and its word counts until it's suspect" {
  replaced = [add("new-phone", "phone"), :remove("phone", "new-phone")]
  expect standings(after(replaced), day(30) - 1us) == [:may_object, :established]
  expect standings(after(replaced), day(30)) == [:gone, :established]
  expect standings(after(replaced + [:suspect("phone")]), day(7)) == [:doubtful, :doubtful]
}

test "a removed device may object even if it was new, or nobody vouched for it" {
  account = after([add("laptop", each(none, "phone")), :remove("laptop", none)])
  expect standings(account, day(0)) == [:established, :may_object]
}

test "a removed device that depends solely on a suspect may not object" {
  account = after([
    add("thief", none),
    add("puppet", "thief"),
    :remove("puppet", "phone"),
    :suspect("thief"),
  ])
  expect standings(account, day(0)) == [:established, :doubtful, :doubtful]
}

test "a thief can't taint an older device by vouching for it" {
  account = after([
    add("laptop", none),
    add("thief", none),
    :vouch("laptop", "thief"),
    :remove("laptop", "thief"),
    :suspect("thief"),
  ])
  expect standings(account, day(0)) == [:established, :may_object, :doubtful]
}
