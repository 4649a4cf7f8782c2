// The feed's events, and what the team then sees of an account.
import server/scenarios { move_clock }
import ./helpers {
  addition, attempt, feed, feed_all, gist, key_of, opening, restart_after_power_loss, send,
  untimed_listing, with_intruder, with_old_attempt, with_server,
}

with scenarios

// ## History

test "an account is opened once, and survives a power failure" {
  with_server(() => {
    expect feed(opening("ann")) == "OK 1"
    restart_after_power_loss()
    expect feed("OPEN ann tablet {key_of("tablet")}") == "ERR exists"
  })
}

test "the history says which device vouched for which, and when" {
  with_server(() => {
    expect feed("AT 2027-01-01T00:00:00Z {opening("ann")}") == "OK 1"
    expect feed("AT 2027-01-02T00:00:00Z {addition("ann", "laptop", by: "phone")}") == "OK 2"
    expect feed("AT 2027-01-03T01:00:00+01:00 {addition("ann", "tablet")}") == "OK 3"
    expect feed("AT 2027-01-04T00:00:00Z VOUCH ann tablet BY laptop") == "OK 4"
    expect feed("AT 2027-01-04T00:00:00Z REMOVE ann phone BY tablet") == "OK 5 phone=object"
    expect feed("HISTORY ann") == """
      OK 5
      1 2027-01-01T00:00:00.000Z open phone
      2 2027-01-02T00:00:00.000Z add laptop by phone
      3 2027-01-03T00:00:00.000Z add tablet
      4 2027-01-04T00:00:00.000Z vouch tablet by laptop
      5 2027-01-04T00:00:00.000Z remove phone by tablet
      """
    expect feed("HISTORY ann 4") == "OK 1\n5 2027-01-04T00:00:00.000Z remove phone by tablet"
    expect feed("HISTORY an") == "ERR no_account"
  })
}

test "the history is listed a page at a time" {
  with_old_attempt(() => {
    for _ in 0..201 { _ = feed(attempt) }
    for (after, first, size) in [("", 1, 100), ("100", 101, 100), ("200", 201, 5)] {
      numbers = untimed_listing("HISTORY ann {after}").map(line => Text(line.cut(' ').0))
      expect numbers == List.filled_by(size, i => "{first + i}")
    }

    for after in [205, 999] { expect feed("HISTORY ann {after}") == "OK 0" }
  })
}

test "a dated event keeps its microseconds" {
  with_old_attempt(() => {
    expect feed("AT 2027-01-01T01:00:00.123456+01:00 {opening("bo")}") == "OK 1"
    restart_after_power_loss()
    expect feed("HISTORY bo") == "OK 1\n1 2027-01-01T00:00:00.123456Z open phone"
    expect feed("AT 2027-01-01T00:00:00.123Z RECOVER bo a b") == "ERR order"
    expect feed("AT 2027-01-01T00:00:00.123456Z RECOVER bo a b") == "OK 2 phone=full"
  })
}

test "a refused event changes nothing" {
  with_server(() => {
    expect feed(addition("ann", "laptop")) == "ERR no_account"
    expect feed(opening("ann")) == "OK 1"
    expect feed(addition("ann", "laptop", by: "ghost")) == "ERR no_device"
    expect feed(addition("ann", "laptop", by: "phone")) == "OK 2"
  })
}

// ## Standing

test "the team sees each device's standing change with its verdicts, and with time" {
  with_server(() => {
    expect feed(opening("ann")) == "OK 1"
    expect feed(addition("ann", "laptop", by: "phone")) == "OK 2"
    expect feed("DEVICES ann") == "OK 2\nphone established\nlaptop doubtful"

    move_clock(7 * 24h)
    expect feed("REMOVE ann phone") == "OK 3 phone=object"
    expect feed("DEVICES ann") == "OK 2\nphone may_object removed\nlaptop established"
    expect feed("SUSPECT ann phone") == "OK 4"
    expect feed("DEVICES ann") == "OK 2\nphone doubtful suspect removed\nlaptop doubtful"
    expect feed("CONFIRM ann laptop") == "OK 5"
    expect feed("DEVICES ann") == "OK 2\nphone doubtful suspect removed\nlaptop established"
  })
}

test "the feed learns who is told of a recovery attempt, and how much" {
  with_intruder(() => {
    expect feed("REMOVE ann phone BY thief") == "OK 4 phone=object"
    expect feed(attempt) == "OK 5 phone=object laptop=full thief=bare"
    expect feed("SUSPECT ann laptop") == "OK 6"
    move_clock(30 * 24h)
    expect feed(attempt) == "OK 7 laptop=bare thief=bare"
  })
}

test "what a suspect does is recorded, but its word counts for nothing" {
  with_old_attempt(() => {
    expect feed("SUSPECT ann thief") == "OK 5"
    expect feed(addition("ann", "puppet", by: "thief")) == "OK 6"
    expect feed("VOUCH ann laptop BY thief") == "OK 7"
    expect feed("REMOVE ann puppet BY thief") == "OK 8 puppet=bare"
    expect feed("REMOVE ann laptop BY thief") == "OK 9 laptop=object"
    expect untimed_listing("HISTORY ann 5") == [
      "6 add puppet by thief",
      "7 vouch laptop by thief",
      "8 remove puppet by thief",
      "9 remove laptop by thief",
    ]
  })
}

// ## A full account

test "the team makes room for a device by marking and removing another, in either order" {
  with_server(() => {
    expect feed(opening("bo")) == "OK 1"
    feed_all(List.filled_by(999, i => addition("bo", "t{i}")), last_number: 1_000)
    expect feed(addition("bo", "phone2")) == "ERR full"
    for (event, reply) in [("SUSPECT bo t0", "OK 1001"), ("REMOVE bo t1", "OK 1002 t1=object")] {
      expect feed(event) == reply
      expect feed(addition("bo", "phone2")) == "ERR full"
    }

    expect feed("REMOVE bo t0") == "OK 1003 t0=bare"
    expect feed(addition("bo", "phone2")) == "OK 1004"
    expect feed(addition("bo", "phone3")) == "ERR full"
    expect feed("SUSPECT bo t1") == "OK 1005"
    expect feed(addition("bo", "t0")) == "ERR exists"
    expect feed(addition("bo", "phone3")) == "OK 1006"

    listed = feed("DEVICES bo")
    expect listed.starts_with("OK 1002\nphone established\nt0 doubtful suspect removed\n")
    expect listed.lines().size == 1 + 1_002
    expect gist(send("t0", "LISTEN bo t0 {key_of("t0")}").trim_prefix("OK\n"))
      == ["1003 removal bare"]
  })
}
