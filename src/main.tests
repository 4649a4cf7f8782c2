// These tests run the real main on a simulated network, disk and clock.
import tasks
import server/scenarios { close, set_disk_fault, write_bytes }
import ./scenes/helpers {
  attempt, attempts, bare_for_all, code_in, eighty_hours_ago, expect_last_reply, feed, full_details,
  full_for_owner, full_grant, gist, key_of, listen, listen_again, objections, opening, receive,
  restart_after_power_loss, send, sign_in_feed, sign_in_feed_again, with_intruder, with_old_attempt,
  with_server,
}

with scenarios

pub const token = "a-token-for-the-tests"

const settings: List<Str> = ["FEED_TOKENS=team:{token}", "--listen", "127.0.0.1:8090"]

pub fn run_scene(scenario: fn()) { scenarios.run(main, settings: settings, scenario) }

fn small_broker() -> u8 {
  run_broker(listener.Options { ..talk.options, max_connections: 16 }) catch _ { return 1 }
  0
}

pub fn run_scene_with_16_connections(scenario: fn()) {
  scenarios.run(small_broker, settings: settings, scenario)
}

test "only the feed can send events" {
  with_server(() => {
    open = opening("ann")
    expect_last_reply("guesser", "FEED a-wrong-token-of-some-length\n{open}", "ERR denied")
    expect_last_reply("stranger", open, "ERR unknown")
    expect feed(open) == "OK 1"
  })
}

test "a malformed word is refused, and a line that isn't a command ends the connection" {
  with_server(() => {
    expect feed(opening("Ann")) == "ERR bad"
    expect feed("OPEN ann phone short-key") == "ERR bad"
    expect_last_reply("feed", "HELLO\n{opening("ann")}", "ERR unknown")
    expect_last_reply("talker", "x".repeat(3_000), "ERR long")
  })
}

test "an event that can't be saved ends the connection" {
  with_server(() => {
    set_disk_fault(:full)
    expect_last_reply("feed", opening("ann"), "ERR down")
  })
}

// ## Races and failures

test "when two devices remove each other at once, both are removed and hear of it" {
  with_intruder(() => {
    sign_in_feed("other feed")
    for device in ["phone", "thief"] { expect listen(device) == "" }
    replies = simulate(
      only: [],
      () => tasks.all(
        () => feed("REMOVE ann phone BY thief"),
        () => send("other feed", "REMOVE ann thief BY phone"),
      ),
    )

    (of_phone, of_thief) = if replies.0.starts_with("OK 4") { (4, 5) } else { (5, 4) }
    expect replies == ("OK {of_phone} phone=object", "OK {of_thief} thief=object")
    expect gist(receive("phone")) == ["{of_phone} removal object CODE by thief"]
    expect gist(receive("thief")) == ["{of_thief} removal object CODE by phone"]
  })
}

test "a device that connects during attempts from several feeds hears of each once, in order" {
  with_intruder(() => {
    for i in 0..3 { sign_in_feed("feed {i}") }
    (_, first) = simulate(
      only: [],
      () => tasks.all(
        () => tasks.map_index(3, i => send("feed {i}", attempt)),
        () => listen("phone"),
      ),
    )

    expect gist(first) + gist(receive("phone")) == List.filled_by(3, i => "{i + 4} {full_details}")
  })
}

test "an attempt that races with a suspicion gives no details once the suspicion is saved" {
  with_intruder(() => {
    sign_in_feed("other feed")
    expect listen("laptop") == ""
    (reply, _) = simulate(
      only: [],
      () => tasks.all(() => feed(attempt), () => send("other feed", "SUSPECT ann phone")),
    )

    heard = gist(receive("laptop"))
    if reply == "OK 5 phone=bare laptop=bare thief=bare" {
      expect heard == ["5 recovery bare"]
    } else {
      expect reply == "OK 4 phone=full laptop=full thief=bare"
      expect heard == ["4 {full_details}"] or heard == ["4 recovery bare"]
    }
  })
}

// An event whose connection was lost may still be on its way to a slow disk. Changes are saved in
// order, so its outcome is known once a later one has been confirmed.
fn sign_in_after_pending_saves() {
  sign_in_feed("later feed")
  expect send("later feed", "OPEN bo phone {key_of("bo")}") == "OK 1"
}

test "an attempt whose feed leaves during a slow save is still saved and told" {
  with_intruder(() => {
    set_disk_fault(:slow(700ms))
    expect write_bytes("feed", "{attempt}\n", 100ms).bytes().is_empty()
    close("feed")

    sign_in_after_pending_saves()
    expect send("later feed", "HISTORY ann 3").starts_with("OK 1\n4 ")
    expect gist(listen("phone")) == ["4 {full_details}"]
  })
}

// This runs many times, with a crash, a power loss or a disk fault at each write and sync in turn.
test "whatever fails, a device is removed exactly when it's told so, and a confirmed removal is kept" {
  with_intruder(() => {
    reply = simulate(() => feed("REMOVE ann phone BY thief"))

    sign_in_after_pending_saves()
    is_removed = send("later feed", "DEVICES ann").contains("phone may_object removed")
    expect is_removed or not reply.starts_with("OK")
    expect gist(listen("phone")) == if is_removed { ["4 removal object CODE by thief"] } else { [] }
  })
}

test "whatever fails, an attempt is told to every device or to none, and a confirmed one is kept" {
  with_intruder(() => {
    _ = feed("REMOVE ann phone BY thief")
    reply = simulate(() => feed(attempt))

    sign_in_after_pending_saves()
    is_saved = send("later feed", "HISTORY ann 4") != "OK 0"
    expect is_saved or not reply.starts_with("OK")

    told = ["phone", "laptop", "thief"].flat_map(device => gist(listen(device, after: 4)))
    expected: List<Text> = ["5 recovery object CODE", "5 {full_details}", "5 recovery bare"]
    expect told == if is_saved { expected } else { [] }
  })
}

test "whatever fails, a confirmed objection is kept, and a retry doesn't repeat it" {
  with_intruder(() => {
    _ = feed("REMOVE ann phone BY thief")
    code = code_in(listen("phone"))
    reply = simulate(() => send("phone", "OBJECT 4 {code}"))

    sign_in_feed_again()
    if reply == "OK" { expect objections() == ["1 ann phone 4"] }

    expect code_in(listen_again("phone")) == code
    expect send("phone", "OBJECT 4 {code}") == "OK"
    expect objections() == ["1 ann phone 4"]
  })
}

test "a repeated dispute gets its OK only once the first is on disk" {
  with_old_attempt(() => {
    set_disk_fault(:slow(3s))
    expect write_bytes("laptop", "DISPUTE 4\n", 100ms).bytes().is_empty()
    expect send("again", "LISTEN ann laptop {key_of("laptop")} 4") == "OK"
    expect send("again", "DISPUTE 4") == "OK"

    set_disk_fault(:ok)  // Or the restart would be slow too.
    restart_after_power_loss()
    expect objections() == ["1 ann laptop 4"]
  })
}

test "when a grant races with a denial and another grant, the attempt gets one outcome" {
  with_old_attempt(() => {
    verbs = ["GRANT", "DENY", "GRANT"]
    for i in 0..3 { sign_in_feed("feed {i}") }
    replies =
      simulate(only: [], () => tasks.map_index(3, i => send("feed {i}", "{verbs[i]} ann 4")))

    (outcome, told, notice) = if replies[1] == "ERR ended" {
      ("granted", full_for_owner, full_grant)
    } else {
      ("denied", bare_for_all, "denied 4")
    }

    expect replies.sorted() == ["ERR ended", "ERR ended", "OK 5 {told}"]
    expect attempts() == ["4 {outcome}"]
    expect gist(receive("phone")) == ["5 {notice}"]
  })
}

test "when a grant races with a dispute, the attempt is held exactly when the grant is refused" {
  with_old_attempt(() => {
    (reply, heard) = simulate(
      only: [],
      () => tasks.all(() => feed("GRANT ann 4"), () => send("laptop", "DISPUTE 4")),
    )

    lines = "{heard}\n{receive("laptop")}".trim().lines().sorted()
    expect lines.last() == "OK" and objections() == ["1 ann laptop 4"]
    if reply == "ERR held" {
      expect attempts() == ["4 held 1:laptop"] and lines.size == 1
    } else {
      expect reply == "OK 5 {full_for_owner}"
      expect attempts() == ["4 granted"] and gist(lines[0]) == ["5 {full_grant}"]
    }
  })
}

test "grants that race with each other each give their own attempt's details" {
  with_old_attempt(() => {
    _ = feed("{eighty_hours_ago} RECOVER ann ann@example.org Porto")
    sign_in_feed("other feed")
    replies = simulate(
      only: [],
      () => tasks.all(() => feed("GRANT ann 4"), () => send("other feed", "GRANT ann 5")),
    )

    (of_4, of_5) = if replies.0.starts_with("OK 6") { (6, 7) } else { (7, 6) }
    expect replies == ("OK {of_4} {full_for_owner}", "OK {of_5} {full_for_owner}")
    expect gist(receive("phone"))[1..]
      == ["{of_4} {full_grant}", "{of_5} granted 5 to ann@example.org Porto"].sorted()
  })
}

test "a dispute that's still on its way to a slow disk holds a grant" {
  with_old_attempt(() => {
    set_disk_fault(:slow(700ms))
    expect write_bytes("laptop", "DISPUTE 4\n", 100ms).bytes().is_empty()
    expect feed("GRANT ann 4") == "ERR held"
  })
}

test "whatever fails, a confirmed dispute holds its attempt" {
  with_old_attempt(() => {
    reply = simulate(() => send("laptop", "DISPUTE 4"))

    sign_in_after_pending_saves()
    is_saved = send("later feed", "OBJECTIONS") != "OK 0"
    expect is_saved or reply != "OK"
    expect send("later feed", "GRANT ann 4")
      == if is_saved { "ERR held" } else { "OK 5 {full_for_owner}" }
  })
}

test "whatever fails, an attempt is granted exactly when that's told, and a confirmed grant is kept" {
  with_old_attempt(() => {
    reply = simulate(() => feed("GRANT ann 4"))

    sign_in_after_pending_saves()
    is_granted = send("later feed", "ATTEMPTS ann").ends_with("granted")
    expect is_granted or not reply.starts_with("OK")
    expect send("later feed", "DENY ann 4")
      == if is_granted { "ERR ended" } else { "OK 5 {bare_for_all}" }
    for device in ["phone", "laptop", "thief"] {
      grant = if device == "thief" { "granted 4" } else { full_grant }
      expect gist(listen_again(device, after: 4))
        == [if is_granted { "5 {grant}" } else { "5 denied 4" }]
    }
  })
}
