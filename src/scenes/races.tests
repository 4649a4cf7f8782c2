// Feeds and devices that act at the same time.
import tasks
import server/scenarios { set_disk_fault, write_bytes }
import ./helpers {
  attempt, attempts, bare_for_all, eighty_hours_ago, feed, full_details, full_for_owner, full_grant,
  gist, listen, objections, receive, send, sign_in_feed, with_intruder, with_old_attempt,
}

with scenarios

test "when two devices remove each other at once, both are removed and hear of it" {
  with_intruder(() => {
    sign_in_feed("other feed")
    for device in ["phone", "thief"] { expect listen(device) == "" }
    replies = simulate(
      only: [],
      () => tasks.all(
        () => feed("REMOVE ann phone BY thief"),
        () => send("other feed", "REMOVE ann thief BY phone"),
      ),
    )

    (of_phone, of_thief) = if replies.0.starts_with("OK 4") { (4, 5) } else { (5, 4) }
    expect replies == ("OK {of_phone} phone=object", "OK {of_thief} thief=object")
    expect gist(receive("phone")) == ["{of_phone} removal object CODE by thief"]
    expect gist(receive("thief")) == ["{of_thief} removal object CODE by phone"]
  })
}

test "a device that connects during attempts from several feeds hears of each once, in order" {
  with_intruder(() => {
    for i in 0..3 { sign_in_feed("feed {i}") }
    (_, first) = simulate(
      only: [],
      () => tasks.all(
        () => tasks.map_index(3, i => send("feed {i}", attempt)),
        () => listen("phone"),
      ),
    )

    expect gist(first) + gist(receive("phone")) == List.filled_by(3, i => "{i + 4} {full_details}")
  })
}

test "an attempt that races with a suspicion gives no details once the suspicion is saved" {
  with_intruder(() => {
    sign_in_feed("other feed")
    expect listen("laptop") == ""
    (reply, _) = simulate(
      only: [],
      () => tasks.all(() => feed(attempt), () => send("other feed", "SUSPECT ann phone")),
    )

    heard = gist(receive("laptop"))
    if reply == "OK 5 phone=bare laptop=bare thief=bare" {
      expect heard == ["5 recovery bare"]
    } else {
      expect reply == "OK 4 phone=full laptop=full thief=bare"
      expect heard == ["4 {full_details}"] or heard == ["4 recovery bare"]
    }
  })
}

test "when a grant races with a denial and another grant, the attempt gets one outcome" {
  with_old_attempt(() => {
    verbs = ["GRANT", "DENY", "GRANT"]
    for i in 0..3 { sign_in_feed("feed {i}") }
    replies =
      simulate(only: [], () => tasks.map_index(3, i => send("feed {i}", "{verbs[i]} ann 4")))

    (outcome, told, notice) = if replies[1] == "ERR ended" {
      ("granted", full_for_owner, full_grant)
    } else {
      ("denied", bare_for_all, "denied 4")
    }

    expect replies.sorted() == ["ERR ended", "ERR ended", "OK 5 {told}"]
    expect attempts() == ["4 {outcome}"]
    expect gist(receive("phone")) == ["5 {notice}"]
  })
}

test "when a grant races with a dispute, the attempt is held exactly when the grant is refused" {
  with_old_attempt(() => {
    (reply, heard) = simulate(
      only: [],
      () => tasks.all(() => feed("GRANT ann 4"), () => send("laptop", "DISPUTE 4")),
    )

    lines = "{heard}\n{receive("laptop")}".trim().lines().sorted()
    expect lines.last() == "OK" and objections() == ["1 ann laptop 4"]
    if reply == "ERR held" {
      expect attempts() == ["4 held 1:laptop"] and lines.size == 1
    } else {
      expect reply == "OK 5 {full_for_owner}"
      expect attempts() == ["4 granted"] and gist(lines[0]) == ["5 {full_grant}"]
    }
  })
}

test "grants that race with each other each give their own attempt's details" {
  with_old_attempt(() => {
    _ = feed("{eighty_hours_ago} RECOVER ann ann@example.org Porto")
    sign_in_feed("other feed")
    replies = simulate(
      only: [],
      () => tasks.all(() => feed("GRANT ann 4"), () => send("other feed", "GRANT ann 5")),
    )

    (of_4, of_5) = if replies.0.starts_with("OK 6") { (6, 7) } else { (7, 6) }
    expect replies == ("OK {of_4} {full_for_owner}", "OK {of_5} {full_for_owner}")
    expect gist(receive("phone"))[1..]
      == ["{of_4} {full_grant}", "{of_5} granted 5 to ann@example.org Porto"].sorted()
  })
}

test "a dispute that's still on its way to a slow disk holds a grant" {
  with_old_attempt(() => {
    set_disk_fault(:slow(700ms))
    expect write_bytes("laptop", "DISPUTE 4\n", 100ms).bytes().is_empty()
    expect feed("GRANT ann 4") == "ERR held"
  })
}
