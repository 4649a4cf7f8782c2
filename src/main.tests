// These tests run the real main on a simulated network, disk and clock.
import tasks
import server/scenarios { close, move_clock, set_disk_fault, write_bytes }
import ./drawn_lines { Runs }
import ./scenes/helpers {
  addition, attempt, attempts, bare_for_all, code_in, eighty_hours_ago, expect_last_reply, feed,
  feed_all, feed_bytes, full_details, full_for_owner, full_grant, gist, key_of, listen,
  listen_again, objections, opening, receive, restart_after_power_loss, send, sign_in_feed,
  sign_in_feed_again, untimed_listing, with_intruder, with_new_laptop, with_old_attempt,
  with_server,
}

with scenarios

pub const token = "a-token-for-the-tests"

const settings: List<Str> = ["FEED_TOKENS=team:{token}", "--listen", "127.0.0.1:8090"]

pub fn run_scene(scenario: fn()) { scenarios.run(main, settings: settings, scenario) }

fn small_broker() -> u8 {
  run_broker(listener.Options { ..talk.options, max_connections: 16 }) catch _ { return 1 }
  0
}

pub fn run_scene_with_16_connections(scenario: fn()) {
  scenarios.run(small_broker, settings: settings, scenario)
}

test "only the feed can send events" {
  with_server(() => {
    open = opening("ann")
    expect_last_reply("guesser", "FEED a-wrong-token-of-some-length\n{open}", "ERR denied")
    expect_last_reply("stranger", open, "ERR unknown")
    expect feed(open) == "OK 1"
  })
}

test "a malformed word is refused, and a line that isn't a command ends the connection" {
  with_server(() => {
    expect feed(opening("Ann")) == "ERR bad"
    expect feed("OPEN ann phone short-key") == "ERR bad"
    expect_last_reply("feed", "HELLO\n{opening("ann")}", "ERR unknown")
    expect_last_reply("talker", "x".repeat(3_000), "ERR long")
  })
}

test "an event that can't be saved ends the connection" {
  with_server(() => {
    set_disk_fault(:full)
    expect_last_reply("feed", opening("ann"), "ERR down")
  })
}

// ## Objections

test "a removed device objects to its removal and to a recovery attempt, once each" {
  with_intruder(() => {
    _ = feed("REMOVE ann phone BY thief")
    _ = feed(attempt)
    codes = listen("phone").lines().map(notice => code_in(notice))
    for _ in 0..2 {
      expect send("phone", "OBJECT 5 {codes[1]}") == "OK"
      expect send("phone", "OBJECT 4 {codes[0]}") == "OK"
    }

    restart_after_power_loss()
    expect objections() == ["1 ann phone 5", "2 ann phone 4"]
    expect objections("OBJECTIONS 1") == ["2 ann phone 4"]
  })
}

test "a code is good only for its own notice, on its own device" {
  with_intruder(() => {
    for device in ["phone", "laptop"] { _ = feed("REMOVE ann {device} BY thief") }
    _ = feed(attempt)
    code = code_in(listen("phone", after: 5))
    for device in ["laptop", "thief"] { _ = listen(device) }

    expect send("phone", "OBJECT 4 {code}") == "ERR wrong_code"
    expect send("phone", "OBJECT 5 {code}") == "ERR no_chance"
    expect send("phone", "OBJECT 6 {code[..31]}") == "ERR wrong_code"
    expect send("phone", "OBJECT six {code}") == "ERR bad"
    expect send("laptop", "OBJECT 6 {code}") == "ERR wrong_code"
    expect send("thief", "OBJECT 6 {code}") == "ERR no_chance"
    expect objections() == []
  })
}

test "a code is no good after 30 days, or once its device is demoted" {
  with_intruder(() => {
    _ = feed("REMOVE ann laptop BY thief")
    code = code_in(listen("laptop"))
    if each(true, false) { move_clock(30 * 24h) } else { _ = feed("SUSPECT ann phone") }

    expect send("laptop", "OBJECT 4 {code}") == "ERR no_chance"
    expect objections() == []
  })
}

// ## Disputes

test "only a device that would be sent an attempt's details can dispute it" {
  with_old_attempt(() => {
    expect send("thief", "DISPUTE 4") == "ERR no_chance"
    for number in [0, 2, 5] { expect send("laptop", "DISPUTE {number}") == "ERR no_chance" }

    // The thief is established now, but wasn't then. The laptop was then, but isn't now.
    expect feed("CONFIRM ann thief") == "OK 5"
    expect feed("SUSPECT ann phone") == "OK 6"
    for device in ["laptop", "thief"] { expect send(device, "DISPUTE 4") == "ERR no_chance" }
    expect objections() == []
  })
}

test "a dispute is saved as its device's one objection to that notice" {
  with_old_attempt(() => {
    for _ in 0..2 { expect send("laptop", "DISPUTE 4") == "OK" }
    expect objections() == ["1 ann laptop 4"]

    _ = feed("REMOVE ann laptop BY thief")
    code = code_in(listen_again("laptop"))
    for number in [4, 5] { expect send("laptop", "DISPUTE {number}") == "ERR no_chance" }
    expect send("laptop", "OBJECT 4 {code}") == "OK"
    expect objections() == ["1 ann laptop 4"]
  })
}

// ## Outcomes

test "an attempt is denied once, and every device is told the same" {
  with_old_attempt(() => {
    devices = feed("DEVICES ann")
    expect feed("AT 2027-02-25T00:00:00Z DENY ann 4") == "OK 5 {bare_for_all}"
    for device in ["phone", "laptop", "thief"] {
      expect receive(device) == "NOTICE 5 2027-02-25T00:00:00.000Z denied 4"
    }

    restart_after_power_loss()
    expect feed("HISTORY ann 4") == "OK 1\n5 2027-02-25T00:00:00.000Z deny 4"
    expect feed("DEVICES ann") == devices
    for verb in ["GRANT", "DENY"] { expect feed("{verb} ann 4") == "ERR ended" }
  })
}

test "an attempt is granted once, and a late dispute is saved but changes nothing" {
  with_old_attempt(() => {
    devices = feed("DEVICES ann")
    expect feed("GRANT ann 4") == "OK 5 {full_for_owner}"
    for device in ["phone", "laptop"] { expect gist(receive(device)) == ["5 {full_grant}"] }
    expect gist(receive("thief")) == ["5 granted 4"]
    expect untimed_listing("HISTORY ann 4") == ["5 grant 4"]
    expect feed("DEVICES ann") == devices
    expect feed("GRANT ann 5") == "ERR no_attempt"

    expect send("phone", "DISPUTE 5") == "ERR no_chance"
    expect send("phone", "DISPUTE 4") == "OK"
    expect objections() == ["1 ann phone 4"]
    expect attempts() == ["4 granted"]
    for verb in ["GRANT", "DENY"] { expect feed("{verb} ann 4") == "ERR ended" }

    _ = feed(attempt)
    expect attempts() == ["4 granted", "6 waiting"]
  })
}

test "an attempt can't be granted for 72 hours, but can be denied" {
  with_old_attempt(() => {
    expect feed("AT 2027-02-27T23:59:59.999Z GRANT ann 4") == "ERR early"
    expect feed("AT 2027-02-28T00:00:00Z GRANT ann 4") == "OK 5 {full_for_owner}"
    expect feed(attempt).starts_with("OK 6 ")
    expect attempts() == ["4 granted", "6 waiting"]
    expect feed("GRANT ann 6") == "ERR early"
    expect feed("AT 2027-03-09T00:00:00Z GRANT ann 6") == "ERR future"

    expect feed("DENY ann 6") == "OK 7 {bare_for_all}"
    for device in ["phone", "laptop", "thief"] {
      expect gist(receive(device)).last() == "7 denied 6"
    }

    expect attempts("ATTEMPTS ann 4") == ["6 denied"]
    expect feed("GRANT ann 6") == "ERR ended"
  })
}

test "an outcome is refused for its account or its date, and then unless it's for an attempt" {
  with_old_attempt(() => {
    verb = each("GRANT", "DENY")
    expect feed("{verb} ann four") == "ERR bad"
    expect feed("{verb} nobody 4") == "ERR no_account"
    expect feed("AT 2027-02-24T00:00:00Z {verb} ann 99") == "ERR order"
    expect feed("AT 9999-01-01T00:00:00Z {verb} ann 99") == "ERR future"
    for number in [0, 3, 5, 99] { expect feed("{verb} ann {number}") == "ERR no_attempt" }

    expect feed("OPEN bo phone {key_of("bo")}") == "OK 1"
    expect feed("{verb} bo 4") == "ERR no_attempt"
  })
}

test "an outcome is told to those who would hear of an attempt then, and none can object to it" {
  with_old_attempt(() => {
    _ = feed("REMOVE ann phone BY thief")
    move_clock(30 * 24h)
    _ = feed("REMOVE ann laptop BY thief")
    _ = feed(addition("ann", "tablet"))
    expect feed("DENY ann 4") == "OK 8 laptop=bare thief=bare tablet=bare"
    expect gist(receive("phone")) == ["5 removal object CODE by thief"]
    expect gist(listen("tablet")) == ["8 denied 4"]

    notices = receive("laptop")
    expect gist(notices) == ["6 removal object CODE by thief", "8 denied 4"]
    expect send("laptop", "OBJECT 8 {code_in(notices)}") == "ERR no_chance"

    move_clock(30 * 24h)
    expect gist(listen_again("laptop", after: 5)) == ["6 removal bare", "8 denied 4"]
  })
}

// ## Where a grant went

test "a grant's notice is the same after a crash, and can't be objected to in either form" {
  with_old_attempt(() => {
    expect feed("GRANT ann 4") == "OK 5 {full_for_owner}"
    line = receive("phone")
    expect gist(line) == ["5 {full_grant}"]

    restart_after_power_loss()
    for device in ["phone", "laptop"] { expect listen_again(device, after: 4) == line }
    expect gist(listen_again("thief", after: 4)) == ["5 granted 4"]
    for device in ["phone", "thief"] {
      for protest in ["DISPUTE 5", "OBJECT 5 a-guess"] {
        expect send(device, protest) == "ERR no_chance"
      }
    }

    expect objections() == []
    expect untimed_listing("HISTORY ann 4") == ["5 grant 4"]
    expect attempts() == ["4 granted"]
  })
}

test "each grant gives all of its own attempt's details, as they were cleaned and cut" {
  cases: List<(Text, Text)> = [
    ("ann@example.org Porto", "ann@example.org Porto"),
    ("", "- -"),
    ("{"a".repeat(400)} Porto", "{"a".repeat(317)}... Porto"),
    ("a\u{1b}b@example.com Porto", "a?b@example.com Porto"),

    // A contact may have spaces in it, so its first word alone would mislead.
    ("+351 912 345 678 Safari in Porto", "+351 912 345 678 Safari in Porto"),
    ("ann@example.org evil@x.com", "ann@example.org evil@x.com"),
  ]

  with_old_attempt(() => {
    for (sent, _) in cases { _ = feed("{eighty_hours_ago} RECOVER ann {sent}") }
    for number in 4..=10 {
      expect feed("GRANT ann {number}") == "OK {number + 7} {full_for_owner}"
    }

    var full_lines: List<Text> = ["11 {full_grant}"]
    for i, (_, shown) in cases { full_lines.push("{i + 12} granted {i + 5} to {shown}") }
    for device in ["phone", "laptop"] { expect gist(receive(device))[cases.size..] == full_lines }

    bare_lines = List.filled_by(7, i => "{i + 11} granted {i + 4}")
    expect gist(receive("thief"))[cases.size..] == bare_lines
    expect feed("SUSPECT ann laptop") == "OK 18"
    expect gist(listen_again("laptop", after: 10)) == bare_lines
  })
}

test "whatever an attempt's line holds, its grant tells the owner all that the history does" (
  runs: Runs,
) {
  with_new_laptop(() => {
    expect feed_bytes(concat([drawn_lines.line(runs), "\n"])) == "OK 3 phone=full laptop=bare\n"
    for device in ["phone", "laptop"] { _ = receive(device) }

    move_clock(7 * 24h)
    expect feed("GRANT ann 3") == "OK 4 phone=full laptop=bare"
    details = drawn_lines.shown(runs)
    expect receive("phone").cut_text(" granted 3 to ").1 == details
    expect feed("HISTORY ann 2").lines()[1].cut_text(" recover ").1 == details
    expect gist(receive("laptop")) == ["4 granted 3"]
  })
}

test "a removed device hears of a grant, with no details and no code" {
  with_old_attempt(() => {
    _ = feed("REMOVE ann laptop BY thief")
    code = code_in(receive("laptop"))
    expect feed("GRANT ann 4") == "OK 6 phone=full laptop=bare thief=bare"
    expect gist(receive("phone")) == ["6 {full_grant}"]
    expect gist(receive("laptop")) == ["6 granted 4"]
    expect send("laptop", "OBJECT 6 {code}") == "ERR no_chance"
  })
}

test "a device that was doubtful at a grant never gets the details from it" {
  with_old_attempt(() => {
    expect feed("SUSPECT ann phone") == "OK 5"
    expect feed("GRANT ann 4") == "OK 6 phone=bare laptop=bare thief=bare"
    line = receive("laptop")
    expect gist(line) == ["6 granted 4"]
    for device in ["phone", "thief"] { expect receive(device) == line }

    expect feed("CONFIRM ann laptop") == "OK 7"
    expect listen_again("laptop", after: 5) == line
  })
}

test "a device that settled or joined after an attempt hears of its grant, but not the details" {
  with_old_attempt(() => {
    expect feed("VOUCH ann thief BY phone") == "OK 5"
    expect feed(addition("ann", "tablet", by: "phone")) == "OK 6"
    move_clock(7 * 24h)
    expect feed("DEVICES ann").ends_with("thief established\ntablet established")

    expect feed("GRANT ann 4") == "OK 7 phone=full laptop=full thief=bare tablet=bare"
    expect gist(receive("phone")) == ["7 {full_grant}"]
    expect gist(receive("thief")) == ["7 granted 4"]
    expect gist(listen("tablet")) == ["7 granted 4"]
  })
}

test "a device that has been demoted or removed since a grant doesn't get the details" {
  with_old_attempt(() => {
    _ = feed("GRANT ann 4")
    _ = feed(each("SUSPECT ann phone", "SUSPECT ann laptop", "REMOVE ann laptop"))
    expect gist(listen_again("laptop", after: 4))[0] == "5 granted 4"

    move_clock(30 * 24h)
    expect gist(listen_again("laptop", after: 4))[0] == "5 granted 4"
  })
}

// ## Holds

// A listening device is removed by the thief, and objects to that.
fn remove_over_objection(device: Str, number: Int) {
  expect feed("REMOVE ann {device} BY thief") == "OK {number} {device}=object"
  expect send(device, "OBJECT {number} {code_in(receive(device))}") == "OK"
}

test "an account's attempts are listed a page at a time" {
  with_old_attempt(() => {
    expect feed("OPEN anna phone {key_of("anna")}") == "OK 1"
    expect feed("ATTEMPTS anna") == "OK 0"
    _ = feed("RECOVER anna anna@example.com Oslo")
    expect feed("ATTEMPTS ann") == "OK 1\n4 2027-02-25T00:00:00.000Z ready"
    expect feed("ATTEMPTS nobody") == "ERR no_account"
    expect feed("ATTEMPTS ann -1") == "ERR bad"

    expect feed("DENY ann 4") == "OK 5 {bare_for_all}"
    feed_all(List.filled(101, Text(attempt)) + [addition("ann", "tablet")], last_number: 107)
    expect attempts() == ["4 denied"] + List.filled_by(99, i => "{i + 6} waiting")
    expect attempts("ATTEMPTS ann 104") == ["105 waiting", "106 waiting"]
  })
}

test "no date, removal or crash gets a grant past a dispute, until the team lifts it" {
  with_old_attempt(() => {
    expect send("laptop", "DISPUTE 4") == "OK"
    expect attempts() == ["4 held 1:laptop"]
    expect feed("GRANT ann 4") == "ERR held"
    expect feed("AT 2027-02-28T00:00:00Z GRANT ann 4") == "ERR held"

    expect feed("REMOVE ann laptop BY thief") == "OK 5 laptop=object"
    restart_after_power_loss()
    expect feed("GRANT ann 4") == "ERR held"

    code = code_in(listen_again("laptop"))
    expect send("laptop", "DISPUTE 4") == "ERR no_chance"
    expect feed("LIFT ann 1") == "OK 6"
    expect feed("LIFT ann 1") == "ERR exists"
    expect send("laptop", "OBJECT 4 {code}") == "OK"
    expect feed("LIFT ann 2") == "ERR no_objection"
    expect feed("GRANT ann 4") == "OK 7 phone=full laptop=bare thief=bare"
  })
}

test "a dispute holds its attempt until that very device is marked" {
  with_old_attempt(() => {
    expect send("laptop", "DISPUTE 4") == "OK"
    expect feed("SUSPECT ann phone") == "OK 5"
    expect send("laptop", "DISPUTE 4") == "ERR no_chance"
    expect attempts() == ["4 held 1:laptop"]

    expect feed("SUSPECT ann laptop") == "OK 6"
    expect attempts() == ["4 ready"]
    expect feed("LIFT ann 1") == "OK 7"
  })
}

test "an objection to a removal holds earlier and later attempts, on its own account only" {
  with_old_attempt(() => {
    remove_over_objection("phone", 5)
    expect feed(attempt) == "OK 6 phone=object laptop=full thief=bare"
    expect gist(receive("laptop")) == ["6 {full_details}"]
    expect send("laptop", "DISPUTE 6") == "OK"
    expect attempts() == ["4 held 1:phone", "6 held 1:phone 2:laptop"]
    for number in [4, 6] { expect feed("GRANT ann {number}") == "ERR held" }

    expect feed("OPEN bo phone {key_of("bo")}") == "OK 1"
    _ = feed("RECOVER bo bo@example.com Oslo")
    expect attempts("ATTEMPTS bo") == ["2 waiting"]
    expect feed("LIFT bo 1") == "ERR no_objection"

    expect feed("LIFT ann 1") == "OK 7"
    expect attempts() == ["4 ready", "6 held 2:laptop"]
    expect feed("DENY ann 6") == "OK 8 {bare_for_all}"
  })
}

test "an objection outlasts its device, and a held attempt can be denied" {
  with_old_attempt(() => {
    remove_over_objection("phone", 5)
    move_clock(31 * 24h)
    expect feed("DEVICES ann").contains("phone gone removed")
    expect attempts() == ["4 held 1:phone"]
    expect feed("GRANT ann 4") == "ERR held"

    expect feed("DENY ann 4") == "OK 6 laptop=bare thief=bare"
    expect receive("phone") == ""
    expect attempts() == ["4 denied"]
  })
}

test "a lifted objection stays listed, nobody is told, and repeating it doesn't revive it" {
  with_old_attempt(() => {
    expect send("laptop", "DISPUTE 4") == "OK"
    listed = feed("OBJECTIONS")
    expect feed("LIFT nobody 1") == "ERR no_account"
    expect feed("AT 2027-02-24T00:00:00Z LIFT ann 9") == "ERR order"
    for id in [0, 2] { expect feed("LIFT ann {id}") == "ERR no_objection" }

    expect feed("AT 2027-02-26T00:00:00Z LIFT ann 1") == "OK 5"
    for device in ["phone", "laptop", "thief"] { expect receive(device) == "" }
    expect send("laptop", "DISPUTE 4") == "OK"

    restart_after_power_loss()
    expect feed("LIFT ann 1") == "ERR exists"
    expect feed("HISTORY ann 4") == "OK 1\n5 2027-02-26T00:00:00.000Z lift 1"
    expect feed("OBJECTIONS") == listed
    expect attempts() == ["4 ready"]
  })
}

test "the ten lowest of an attempt's standing objections are listed" {
  with_server(() => {
    expect feed(opening("ann")) == "OK 1"
    devices = List.filled_by(13, i => "t{i}")
    for device in devices { _ = feed(addition("ann", device)) }
    for device in devices { _ = feed("REMOVE ann {device}") }
    expect feed(attempt).starts_with("OK 28 ")

    // The last device to be removed objects first. That many, here and there, object to their
    // removals, and the rest to the attempt.
    to_removals = each(0, 6, 13)
    for i, device in devices.reversed() {
      notice = listen(device).lines()[if i * 5 % 13 < to_removals { 0 } else { 1 }]
      expect send(device, "OBJECT {notice.words().list()[1]} {code_in(notice)}") == "OK"
    }

    holds = List.filled_by(13, i => "{i + 1}:t{12 - i}")
    expect attempts() == ["28 held {holds[..10].join(" ")}"]
    for event in ["SUSPECT ann t12", "LIFT ann 2"] { _ = feed(event) }
    expect attempts() == ["28 held {holds[2..12].join(" ")}"]
  })
}

// ## Races and failures

test "when two devices remove each other at once, both are removed and hear of it" {
  with_intruder(() => {
    sign_in_feed("other feed")
    for device in ["phone", "thief"] { expect listen(device) == "" }
    replies = simulate(
      only: [],
      () => tasks.all(
        () => feed("REMOVE ann phone BY thief"),
        () => send("other feed", "REMOVE ann thief BY phone"),
      ),
    )

    (of_phone, of_thief) = if replies.0.starts_with("OK 4") { (4, 5) } else { (5, 4) }
    expect replies == ("OK {of_phone} phone=object", "OK {of_thief} thief=object")
    expect gist(receive("phone")) == ["{of_phone} removal object CODE by thief"]
    expect gist(receive("thief")) == ["{of_thief} removal object CODE by phone"]
  })
}

test "a device that connects during attempts from several feeds hears of each once, in order" {
  with_intruder(() => {
    for i in 0..3 { sign_in_feed("feed {i}") }
    (_, first) = simulate(
      only: [],
      () => tasks.all(
        () => tasks.map_index(3, i => send("feed {i}", attempt)),
        () => listen("phone"),
      ),
    )

    expect gist(first) + gist(receive("phone")) == List.filled_by(3, i => "{i + 4} {full_details}")
  })
}

test "an attempt that races with a suspicion gives no details once the suspicion is saved" {
  with_intruder(() => {
    sign_in_feed("other feed")
    expect listen("laptop") == ""
    (reply, _) = simulate(
      only: [],
      () => tasks.all(() => feed(attempt), () => send("other feed", "SUSPECT ann phone")),
    )

    heard = gist(receive("laptop"))
    if reply == "OK 5 phone=bare laptop=bare thief=bare" {
      expect heard == ["5 recovery bare"]
    } else {
      expect reply == "OK 4 phone=full laptop=full thief=bare"
      expect heard == ["4 {full_details}"] or heard == ["4 recovery bare"]
    }
  })
}

// An event whose connection was lost may still be on its way to a slow disk. Changes are saved in
// order, so its outcome is known once a later one has been confirmed.
fn sign_in_after_pending_saves() {
  sign_in_feed("later feed")
  expect send("later feed", "OPEN bo phone {key_of("bo")}") == "OK 1"
}

test "an attempt whose feed leaves during a slow save is still saved and told" {
  with_intruder(() => {
    set_disk_fault(:slow(700ms))
    expect write_bytes("feed", "{attempt}\n", 100ms).bytes().is_empty()
    close("feed")

    sign_in_after_pending_saves()
    expect send("later feed", "HISTORY ann 3").starts_with("OK 1\n4 ")
    expect gist(listen("phone")) == ["4 {full_details}"]
  })
}

// This runs many times, with a crash, a power loss or a disk fault at each write and sync in turn.
test "whatever fails, a device is removed exactly when it's told so, and a confirmed removal is kept" {
  with_intruder(() => {
    reply = simulate(() => feed("REMOVE ann phone BY thief"))

    sign_in_after_pending_saves()
    is_removed = send("later feed", "DEVICES ann").contains("phone may_object removed")
    expect is_removed or not reply.starts_with("OK")
    expect gist(listen("phone")) == if is_removed { ["4 removal object CODE by thief"] } else { [] }
  })
}

test "whatever fails, an attempt is told to every device or to none, and a confirmed one is kept" {
  with_intruder(() => {
    _ = feed("REMOVE ann phone BY thief")
    reply = simulate(() => feed(attempt))

    sign_in_after_pending_saves()
    is_saved = send("later feed", "HISTORY ann 4") != "OK 0"
    expect is_saved or not reply.starts_with("OK")

    told = ["phone", "laptop", "thief"].flat_map(device => gist(listen(device, after: 4)))
    expected: List<Text> = ["5 recovery object CODE", "5 {full_details}", "5 recovery bare"]
    expect told == if is_saved { expected } else { [] }
  })
}

test "whatever fails, a confirmed objection is kept, and a retry doesn't repeat it" {
  with_intruder(() => {
    _ = feed("REMOVE ann phone BY thief")
    code = code_in(listen("phone"))
    reply = simulate(() => send("phone", "OBJECT 4 {code}"))

    sign_in_feed_again()
    if reply == "OK" { expect objections() == ["1 ann phone 4"] }

    expect code_in(listen_again("phone")) == code
    expect send("phone", "OBJECT 4 {code}") == "OK"
    expect objections() == ["1 ann phone 4"]
  })
}

test "a repeated dispute gets its OK only once the first is on disk" {
  with_old_attempt(() => {
    set_disk_fault(:slow(3s))
    expect write_bytes("laptop", "DISPUTE 4\n", 100ms).bytes().is_empty()
    expect send("again", "LISTEN ann laptop {key_of("laptop")} 4") == "OK"
    expect send("again", "DISPUTE 4") == "OK"

    set_disk_fault(:ok)  // Or the restart would be slow too.
    restart_after_power_loss()
    expect objections() == ["1 ann laptop 4"]
  })
}

test "when a grant races with a denial and another grant, the attempt gets one outcome" {
  with_old_attempt(() => {
    verbs = ["GRANT", "DENY", "GRANT"]
    for i in 0..3 { sign_in_feed("feed {i}") }
    replies =
      simulate(only: [], () => tasks.map_index(3, i => send("feed {i}", "{verbs[i]} ann 4")))

    (outcome, told, notice) = if replies[1] == "ERR ended" {
      ("granted", full_for_owner, full_grant)
    } else {
      ("denied", bare_for_all, "denied 4")
    }

    expect replies.sorted() == ["ERR ended", "ERR ended", "OK 5 {told}"]
    expect attempts() == ["4 {outcome}"]
    expect gist(receive("phone")) == ["5 {notice}"]
  })
}

test "when a grant races with a dispute, the attempt is held exactly when the grant is refused" {
  with_old_attempt(() => {
    (reply, heard) = simulate(
      only: [],
      () => tasks.all(() => feed("GRANT ann 4"), () => send("laptop", "DISPUTE 4")),
    )

    lines = "{heard}\n{receive("laptop")}".trim().lines().sorted()
    expect lines.last() == "OK" and objections() == ["1 ann laptop 4"]
    if reply == "ERR held" {
      expect attempts() == ["4 held 1:laptop"] and lines.size == 1
    } else {
      expect reply == "OK 5 {full_for_owner}"
      expect attempts() == ["4 granted"] and gist(lines[0]) == ["5 {full_grant}"]
    }
  })
}

test "grants that race with each other each give their own attempt's details" {
  with_old_attempt(() => {
    _ = feed("{eighty_hours_ago} RECOVER ann ann@example.org Porto")
    sign_in_feed("other feed")
    replies = simulate(
      only: [],
      () => tasks.all(() => feed("GRANT ann 4"), () => send("other feed", "GRANT ann 5")),
    )

    (of_4, of_5) = if replies.0.starts_with("OK 6") { (6, 7) } else { (7, 6) }
    expect replies == ("OK {of_4} {full_for_owner}", "OK {of_5} {full_for_owner}")
    expect gist(receive("phone"))[1..]
      == ["{of_4} {full_grant}", "{of_5} granted 5 to ann@example.org Porto"].sorted()
  })
}

test "a dispute that's still on its way to a slow disk holds a grant" {
  with_old_attempt(() => {
    set_disk_fault(:slow(700ms))
    expect write_bytes("laptop", "DISPUTE 4\n", 100ms).bytes().is_empty()
    expect feed("GRANT ann 4") == "ERR held"
  })
}

test "whatever fails, a confirmed dispute holds its attempt" {
  with_old_attempt(() => {
    reply = simulate(() => send("laptop", "DISPUTE 4"))

    sign_in_after_pending_saves()
    is_saved = send("later feed", "OBJECTIONS") != "OK 0"
    expect is_saved or reply != "OK"
    expect send("later feed", "GRANT ann 4")
      == if is_saved { "ERR held" } else { "OK 5 {full_for_owner}" }
  })
}

test "whatever fails, an attempt is granted exactly when that's told, and a confirmed grant is kept" {
  with_old_attempt(() => {
    reply = simulate(() => feed("GRANT ann 4"))

    sign_in_after_pending_saves()
    is_granted = send("later feed", "ATTEMPTS ann").ends_with("granted")
    expect is_granted or not reply.starts_with("OK")
    expect send("later feed", "DENY ann 4")
      == if is_granted { "ERR ended" } else { "OK 5 {bare_for_all}" }
    for device in ["phone", "laptop", "thief"] {
      grant = if device == "thief" { "granted 4" } else { full_grant }
      expect gist(listen_again(device, after: 4))
        == [if is_granted { "5 {grant}" } else { "5 denied 4" }]
    }
  })
}
