// Crashes, and disks that are slow, full or faulty.
import server/scenarios { close, set_disk_fault, write_bytes }
import ./helpers {
  attempt, bare_for_all, code_in, expect_last_reply, feed, full_details, full_for_owner, full_grant,
  gist, key_of, listen, listen_again, objections, opening, restart_after_power_loss, send,
  sign_in_feed, sign_in_feed_again, with_intruder, with_old_attempt, with_server,
}

with scenarios

// An event whose connection was lost may still be on its way to a slow disk. Changes are saved in
// order, so its outcome is known once a later one has been confirmed.
fn sign_in_after_pending_saves() {
  sign_in_feed("later feed")
  expect send("later feed", "OPEN bo phone {key_of("bo")}") == "OK 1"
}

test "an event that can't be saved ends the connection" {
  with_server(() => {
    set_disk_fault(:full)
    expect_last_reply("feed", opening("ann"), "ERR down")
  })
}

test "an attempt whose feed leaves during a slow save is still saved and told" {
  with_intruder(() => {
    set_disk_fault(:slow(700ms))
    expect write_bytes("feed", "{attempt}\n", 100ms).bytes().is_empty()
    close("feed")

    sign_in_after_pending_saves()
    expect send("later feed", "HISTORY ann 3").starts_with("OK 1\n4 ")
    expect gist(listen("phone")) == ["4 {full_details}"]
  })
}

// This runs many times, with a crash, a power loss or a disk fault at each write and sync in turn.
test "whatever fails, a device is removed exactly when it's told so, and a confirmed removal is kept" {
  with_intruder(() => {
    reply = simulate(() => feed("REMOVE ann phone BY thief"))

    sign_in_after_pending_saves()
    is_removed = send("later feed", "DEVICES ann").contains("phone may_object removed")
    expect is_removed or not reply.starts_with("OK")
    expect gist(listen("phone")) == if is_removed { ["4 removal object CODE by thief"] } else { [] }
  })
}

test "whatever fails, an attempt is told to every device or to none, and a confirmed one is kept" {
  with_intruder(() => {
    _ = feed("REMOVE ann phone BY thief")
    reply = simulate(() => feed(attempt))

    sign_in_after_pending_saves()
    is_saved = send("later feed", "HISTORY ann 4") != "OK 0"
    expect is_saved or not reply.starts_with("OK")

    told = ["phone", "laptop", "thief"].flat_map(device => gist(listen(device, after: 4)))
    expected: List<Text> = ["5 recovery object CODE", "5 {full_details}", "5 recovery bare"]
    expect told == if is_saved { expected } else { [] }
  })
}

test "whatever fails, a confirmed objection is kept, and a retry doesn't repeat it" {
  with_intruder(() => {
    _ = feed("REMOVE ann phone BY thief")
    code = code_in(listen("phone"))
    reply = simulate(() => send("phone", "OBJECT 4 {code}"))

    sign_in_feed_again()
    if reply == "OK" { expect objections() == ["1 ann phone 4"] }

    expect code_in(listen_again("phone")) == code
    expect send("phone", "OBJECT 4 {code}") == "OK"
    expect objections() == ["1 ann phone 4"]
  })
}

test "a repeated dispute gets its OK only once the first is on disk" {
  with_old_attempt(() => {
    set_disk_fault(:slow(3s))
    expect write_bytes("laptop", "DISPUTE 4\n", 100ms).bytes().is_empty()
    expect send("again", "LISTEN ann laptop {key_of("laptop")} 4") == "OK"
    expect send("again", "DISPUTE 4") == "OK"

    set_disk_fault(:ok)  // Or the restart would be slow too.
    restart_after_power_loss()
    expect objections() == ["1 ann laptop 4"]
  })
}

test "whatever fails, a confirmed dispute holds its attempt" {
  with_old_attempt(() => {
    reply = simulate(() => send("laptop", "DISPUTE 4"))

    sign_in_after_pending_saves()
    is_saved = send("later feed", "OBJECTIONS") != "OK 0"
    expect is_saved or reply != "OK"
    expect send("later feed", "GRANT ann 4")
      == if is_saved { "ERR held" } else { "OK 5 {full_for_owner}" }
  })
}

test "whatever fails, an attempt is granted exactly when that's told, and a confirmed grant is kept" {
  with_old_attempt(() => {
    reply = simulate(() => feed("GRANT ann 4"))

    sign_in_after_pending_saves()
    is_granted = send("later feed", "ATTEMPTS ann").ends_with("granted")
    expect is_granted or not reply.starts_with("OK")
    expect send("later feed", "DENY ann 4")
      == if is_granted { "ERR ended" } else { "OK 5 {bare_for_all}" }
    for device in ["phone", "laptop", "thief"] {
      grant = if device == "thief" { "granted 4" } else { full_grant }
      expect gist(listen_again(device, after: 4))
        == [if is_granted { "5 {grant}" } else { "5 denied 4" }]
    }
  })
}
