// A device gets its notices, whatever happens to its connection.
import system { FakeDisk }
import tasks
import server/scenarios { checkpoint, close, move_clock, send_sigterm, start, wait, write_bytes }
import ../main { run_scene_with_16_connections }
import ./helpers {
  addition, attempt, code_in, expect_last_reply, feed, full_details, gist, key_of, listen,
  listen_again, opening, receive, restart_after_power_loss, send, sign_in_feed, sign_in_feed_again,
  with_intruder, with_old_attempt, with_server,
}

with scenarios

test "a thief can't keep an offline device from hearing of its removal" {
  with_intruder(() => {
    expect feed("REMOVE ann phone BY thief") == "OK 4 phone=object"
    expect feed("ADD ann phone {key_of("thief")} BY thief") == "ERR exists"
    expect feed("REMOVE ann laptop BY thief") == "OK 5 laptop=object"
    for _ in 0..120 { expect feed(attempt).starts_with("OK ") }
    restart_after_power_loss()

    told = gist(listen("phone"))
    expect told[0] == "4 removal object CODE by thief"
    expect told[1..] == List.filled_by(120, i => "{i + 6} recovery object CODE")

    move_clock(1_000 * 24h)
    expect gist(listen("laptop"))[0] == "5 removal bare"
  })
}

test "a thief can't hide a removal by first removing the device that makes it" {
  with_intruder(() => {
    expect feed("REMOVE ann thief BY thief") == "OK 4 thief=object"
    expect feed("REMOVE ann phone BY thief") == "OK 5 phone=object"
    expect gist(listen("phone")) == ["5 removal object CODE by thief"]
  })
}

test "a device may listen in silence, and a shutdown doesn't wait for it" {
  with_intruder(() => {
    expect listen("phone") == ""
    wait(5m)
    _ = feed(attempt)
    expect gist(receive("phone")) == ["4 {full_details}"]

    since = checkpoint()
    send_sigterm()
    expect since.exit_codes() == [0] and checkpoint().at - since.at < 1000
  })
}

test "a device's new connection ends its old one, and nobody else's" {
  with_intruder(() => {
    for device in ["phone", "thief"] { expect listen(device) == "" }
    for connection in ["second", "third"] {
      expect send(connection, "LISTEN ann thief {key_of("thief")}") == "OK"
    }

    expect_last_reply("guesser", "LISTEN ann phone {key_of("thief")}", "ERR denied")
    _ = feed(attempt)
    for connection in ["thief", "second"] {
      reply = write_bytes(connection, "", 1s)
      expect reply.is_closed() and reply.bytes().is_empty()
    }

    expect gist(receive("third")) == ["4 recovery bare"]
    expect gist(receive("phone")) == ["4 {full_details}"]
  })
}

// ## Where a device starts

test "a device that reconnects goes on from the last notice that it saw" {
  with_intruder(() => {
    for _ in 0..3 { _ = feed(attempt) }
    expect gist(listen("phone", after: 5)) == ["6 {full_details}"]
    expect listen_again("phone", after: 6) == ""
  })
}

// Stops the broker, does something to its files, and starts it again.
fn while_stopped(work: nonblocking fn(edit FakeDisk)) {
  send_sigterm()
  scenarios.main_host().edit_disk(work)
  start([])
  sign_in_feed_again()
}

test "a device that's ahead of a restored history starts again, and hears of its removal" {
  with_old_attempt(() => {
    var backup = Map<Text, List<u8>>()
    while_stopped(disk => backup = disk.files)
    expect feed(attempt).starts_with("OK 5 ")
    expect gist(listen_again("phone", after: 4)) == ["5 {full_details}"]
    while_stopped(disk => disk.files = backup)

    expect listen_again("laptop", after: 4) == ""
    expect gist(listen_again("phone", after: 5)) == ["4 {full_details}"]
    expect feed("REMOVE ann phone BY thief") == "OK 5 phone=object"
    expect gist(receive("phone")) == ["5 removal object CODE by thief"]
    expect listen_again("phone", after: 5) == ""
  })
}

type Few = Int where 0 <= it <= 12

test "whatever number a device gives, it hears of all that happens once it has signed in" (
  earlier: Few,
  later: Few,
  near: Few,
  far: Size?,
) {
  after = far else near
  with_server(() => {
    expect feed(opening("ann")) == "OK 1"
    for _ in 0..earlier { _ = feed(attempt) }

    latest = 1 + earlier
    waiting = List.filled_by(earlier, i => i + 2).filter(number => number > after or after > latest)
    expect gist(listen("phone", after)) == waiting.map(number => "{number} {full_details}")

    for number in latest + 1..=latest + later {
      _ = feed(attempt)
      expect gist(receive("phone")) == ["{number} {full_details}"]
    }

    _ = feed("REMOVE ann phone")
    expect gist(receive("phone")) == ["{latest + later + 1} removal object CODE"]
  })
}

// ## A full listener

const puppets: List<Text> = List.filled_by(20, i => "puppet-{i}")

// The listener takes 16 connections, and a thief has added 20 devices. That's 21 events.
fn with_crowd(scenario: fn()) {
  run_scene_with_16_connections(() => {
    sign_in_feed()
    expect feed(opening("ann")) == "OK 1"
    additions = puppets.map(puppet => addition("ann", puppet))
    expect feed(additions.join("\n")).ends_with("OK 21")
    scenario()
  })
}

fn connect_puppets() {
  for puppet in puppets { _ = listen(puppet) }
}

test "a thief's devices can't keep a removed one or the feed from connecting" {
  with_crowd(() => {
    expect feed(addition("ann", "newest")) == "OK 22"
    device = each("phone", "newest")
    expect feed("REMOVE ann {device} BY puppet-0") == "OK 23 {device}=object"
    connect_puppets()

    notice = listen(device)
    expect gist(notice) == ["23 removal object CODE by puppet-0"]
    expect send(device, "OBJECT 23 {code_in(notice)}") == "OK"
    sign_in_feed("new feed")
  })
}

test "a thief's devices push out each other, and not an older device or another account's" {
  with_crowd(() => {
    expect feed("OPEN bo phone {key_of("bo")}") == "OK 1"
    expect send("bo", "LISTEN bo phone {key_of("bo")}") == "OK"
    expect listen("phone") == ""
    connect_puppets()

    _ = feed("REMOVE ann phone BY puppet-0")
    _ = feed("RECOVER bo bo@example.com Oslo")
    expect gist(receive("phone")) == ["22 removal object CODE by puppet-0"]
    expect gist(receive("bo")) == ["2 recovery full bo@example.com Oslo"]
    expect puppets.count(puppet => not write_bytes(puppet, "", 1s).is_closed()) == 12
  })
}

test "a thief's devices don't push out an older one when other accounts have filled the listener" {
  with_crowd(() => {
    for i in 0..14 {
      expect feed(opening("other-{i}")) == "OK 1"
      expect send("other {i}", "LISTEN other-{i} phone {key_of("phone")}") == "OK"
    }

    expect listen("phone") == ""
    connect_puppets()

    _ = feed("REMOVE ann phone BY puppet-0")
    expect gist(receive("phone")) == ["22 removal object CODE by puppet-0"]
  })
}

test "a removed device that connects to a full listener along with a thief's devices is told" {
  with_crowd(() => {
    _ = feed("REMOVE ann phone BY puppet-0")
    for puppet in puppets[1..] { _ = listen(puppet) }
    close("feed")
    (_, notice) =
      simulate(only: [], () => tasks.all(() => listen("puppet-0"), () => listen("phone")))
    expect gist(notice) == ["22 removal object CODE by puppet-0"]
  })
}
