// How an attempt is granted or denied, and what devices are told of that.
import server/scenarios { move_clock }
import ../drawn_lines { Runs }
import ./helpers {
  addition, attempt, attempts, bare_for_all, code_in, eighty_hours_ago, feed, feed_all, feed_bytes,
  full_for_owner, full_grant, gist, key_of, listen, listen_again, objections, receive,
  restart_after_power_loss, send, untimed_listing, with_new_laptop, with_old_attempt,
}

with scenarios

test "an attempt is denied once, and every device is told the same" {
  with_old_attempt(() => {
    devices = feed("DEVICES ann")
    expect feed("AT 2027-02-25T00:00:00Z DENY ann 4") == "OK 5 {bare_for_all}"
    for device in ["phone", "laptop", "thief"] {
      expect receive(device) == "NOTICE 5 2027-02-25T00:00:00.000Z denied 4"
    }

    restart_after_power_loss()
    expect feed("HISTORY ann 4") == "OK 1\n5 2027-02-25T00:00:00.000Z deny 4"
    expect feed("DEVICES ann") == devices
    for verb in ["GRANT", "DENY"] { expect feed("{verb} ann 4") == "ERR ended" }
  })
}

test "an attempt is granted once, and a late dispute is saved but changes nothing" {
  with_old_attempt(() => {
    devices = feed("DEVICES ann")
    expect feed("GRANT ann 4") == "OK 5 {full_for_owner}"
    for device in ["phone", "laptop"] { expect gist(receive(device)) == ["5 {full_grant}"] }
    expect gist(receive("thief")) == ["5 granted 4"]
    expect untimed_listing("HISTORY ann 4") == ["5 grant 4"]
    expect feed("DEVICES ann") == devices
    expect feed("GRANT ann 5") == "ERR no_attempt"

    expect send("phone", "DISPUTE 5") == "ERR no_chance"
    expect send("phone", "DISPUTE 4") == "OK"
    expect objections() == ["1 ann phone 4"]
    expect attempts() == ["4 granted"]
    for verb in ["GRANT", "DENY"] { expect feed("{verb} ann 4") == "ERR ended" }

    _ = feed(attempt)
    expect attempts() == ["4 granted", "6 waiting"]
  })
}

test "an attempt can't be granted for 72 hours, but can be denied" {
  with_old_attempt(() => {
    expect feed("AT 2027-02-27T23:59:59.999Z GRANT ann 4") == "ERR early"
    expect feed("AT 2027-02-28T00:00:00Z GRANT ann 4") == "OK 5 {full_for_owner}"
    expect feed(attempt).starts_with("OK 6 ")
    expect attempts() == ["4 granted", "6 waiting"]
    expect feed("GRANT ann 6") == "ERR early"
    expect feed("AT 2027-03-09T00:00:00Z GRANT ann 6") == "ERR future"

    expect feed("DENY ann 6") == "OK 7 {bare_for_all}"
    for device in ["phone", "laptop", "thief"] {
      expect gist(receive(device)).last() == "7 denied 6"
    }

    expect attempts("ATTEMPTS ann 4") == ["6 denied"]
    expect feed("GRANT ann 6") == "ERR ended"
  })
}

test "an outcome is refused for its account or its date, and then unless it's for an attempt" {
  with_old_attempt(() => {
    verb = each("GRANT", "DENY")
    expect feed("{verb} ann four") == "ERR bad"
    expect feed("{verb} nobody 4") == "ERR no_account"
    expect feed("AT 2027-02-24T00:00:00Z {verb} ann 99") == "ERR order"
    expect feed("AT 9999-01-01T00:00:00Z {verb} ann 99") == "ERR future"
    for number in [0, 3, 5, 99] { expect feed("{verb} ann {number}") == "ERR no_attempt" }

    expect feed("OPEN bo phone {key_of("bo")}") == "OK 1"
    expect feed("{verb} bo 4") == "ERR no_attempt"
  })
}

test "an outcome is told to those who would hear of an attempt then, and none can object to it" {
  with_old_attempt(() => {
    _ = feed("REMOVE ann phone BY thief")
    move_clock(30 * 24h)
    _ = feed("REMOVE ann laptop BY thief")
    _ = feed(addition("ann", "tablet"))
    expect feed("DENY ann 4") == "OK 8 laptop=bare thief=bare tablet=bare"
    expect gist(receive("phone")) == ["5 removal object CODE by thief"]
    expect gist(listen("tablet")) == ["8 denied 4"]

    notices = receive("laptop")
    expect gist(notices) == ["6 removal object CODE by thief", "8 denied 4"]
    expect send("laptop", "OBJECT 8 {code_in(notices)}") == "ERR no_chance"

    move_clock(30 * 24h)
    expect gist(listen_again("laptop", after: 5)) == ["6 removal bare", "8 denied 4"]
  })
}

test "an account's attempts are listed a page at a time" {
  with_old_attempt(() => {
    expect feed("OPEN anna phone {key_of("anna")}") == "OK 1"
    expect feed("ATTEMPTS anna") == "OK 0"
    _ = feed("RECOVER anna anna@example.com Oslo")
    expect feed("ATTEMPTS ann") == "OK 1\n4 2027-02-25T00:00:00.000Z ready"
    expect feed("ATTEMPTS nobody") == "ERR no_account"
    expect feed("ATTEMPTS ann -1") == "ERR bad"

    expect feed("DENY ann 4") == "OK 5 {bare_for_all}"
    feed_all(List.filled(101, Text(attempt)) + [addition("ann", "tablet")], last_number: 107)
    expect attempts() == ["4 denied"] + List.filled_by(99, i => "{i + 6} waiting")
    expect attempts("ATTEMPTS ann 104") == ["105 waiting", "106 waiting"]
  })
}

// ## A grant's details

test "a grant's notice is the same after a crash, and can't be objected to in either form" {
  with_old_attempt(() => {
    expect feed("GRANT ann 4") == "OK 5 {full_for_owner}"
    line = receive("phone")
    expect gist(line) == ["5 {full_grant}"]

    restart_after_power_loss()
    for device in ["phone", "laptop"] { expect listen_again(device, after: 4) == line }
    expect gist(listen_again("thief", after: 4)) == ["5 granted 4"]
    for device in ["phone", "thief"] {
      for protest in ["DISPUTE 5", "OBJECT 5 a-guess"] {
        expect send(device, protest) == "ERR no_chance"
      }
    }

    expect objections() == []
    expect untimed_listing("HISTORY ann 4") == ["5 grant 4"]
    expect attempts() == ["4 granted"]
  })
}

test "each grant gives all of its own attempt's details, as they were cleaned and cut" {
  cases: List<(Text, Text)> = [
    ("ann@example.org Porto", "ann@example.org Porto"),
    ("", "- -"),
    ("{"a".repeat(400)} Porto", "{"a".repeat(317)}... Porto"),
    ("a\u{1b}b@example.com Porto", "a?b@example.com Porto"),

    // A contact may have spaces in it, so its first word alone would mislead.
    ("+351 912 345 678 Safari in Porto", "+351 912 345 678 Safari in Porto"),
    ("ann@example.org evil@x.com", "ann@example.org evil@x.com"),
  ]

  with_old_attempt(() => {
    for (sent, _) in cases { _ = feed("{eighty_hours_ago} RECOVER ann {sent}") }
    for number in 4..=10 {
      expect feed("GRANT ann {number}") == "OK {number + 7} {full_for_owner}"
    }

    var full_lines: List<Text> = ["11 {full_grant}"]
    for i, (_, shown) in cases { full_lines.push("{i + 12} granted {i + 5} to {shown}") }
    for device in ["phone", "laptop"] { expect gist(receive(device))[cases.size..] == full_lines }

    bare_lines = List.filled_by(7, i => "{i + 11} granted {i + 4}")
    expect gist(receive("thief"))[cases.size..] == bare_lines
    expect feed("SUSPECT ann laptop") == "OK 18"
    expect gist(listen_again("laptop", after: 10)) == bare_lines
  })
}

test "whatever an attempt's line holds, its grant tells the owner all that the history does" (
  runs: Runs,
) {
  with_new_laptop(() => {
    expect feed_bytes(concat([drawn_lines.line(runs), "\n"])) == "OK 3 phone=full laptop=bare\n"
    for device in ["phone", "laptop"] { _ = receive(device) }

    move_clock(7 * 24h)
    expect feed("GRANT ann 3") == "OK 4 phone=full laptop=bare"
    details = drawn_lines.shown(runs)
    expect receive("phone").cut_text(" granted 3 to ").1 == details
    expect feed("HISTORY ann 2").lines()[1].cut_text(" recover ").1 == details
    expect gist(receive("laptop")) == ["4 granted 3"]
  })
}

test "a removed device hears of a grant, with no details and no code" {
  with_old_attempt(() => {
    _ = feed("REMOVE ann laptop BY thief")
    code = code_in(receive("laptop"))
    expect feed("GRANT ann 4") == "OK 6 phone=full laptop=bare thief=bare"
    expect gist(receive("phone")) == ["6 {full_grant}"]
    expect gist(receive("laptop")) == ["6 granted 4"]
    expect send("laptop", "OBJECT 6 {code}") == "ERR no_chance"
  })
}

test "a device that was doubtful at a grant never gets the details from it" {
  with_old_attempt(() => {
    expect feed("SUSPECT ann phone") == "OK 5"
    expect feed("GRANT ann 4") == "OK 6 phone=bare laptop=bare thief=bare"
    line = receive("laptop")
    expect gist(line) == ["6 granted 4"]
    for device in ["phone", "thief"] { expect receive(device) == line }

    expect feed("CONFIRM ann laptop") == "OK 7"
    expect listen_again("laptop", after: 5) == line
  })
}

test "a device that settled or joined after an attempt hears of its grant, but not the details" {
  with_old_attempt(() => {
    expect feed("VOUCH ann thief BY phone") == "OK 5"
    expect feed(addition("ann", "tablet", by: "phone")) == "OK 6"
    move_clock(7 * 24h)
    expect feed("DEVICES ann").ends_with("thief established\ntablet established")

    expect feed("GRANT ann 4") == "OK 7 phone=full laptop=full thief=bare tablet=bare"
    expect gist(receive("phone")) == ["7 {full_grant}"]
    expect gist(receive("thief")) == ["7 granted 4"]
    expect gist(listen("tablet")) == ["7 granted 4"]
  })
}

test "a device that has been demoted or removed since a grant doesn't get the details" {
  with_old_attempt(() => {
    _ = feed("GRANT ann 4")
    _ = feed(each("SUSPECT ann phone", "SUSPECT ann laptop", "REMOVE ann laptop"))
    expect gist(listen_again("laptop", after: 4))[0] == "5 granted 4"

    move_clock(30 * 24h)
    expect gist(listen_again("laptop", after: 4))[0] == "5 granted 4"
  })
}
