// These tests run the real main on a simulated network, disk and clock.
import server/scenarios { move_clock, power_loss, set_disk_fault, start, write_bytes }

with scenarios

const token = "a-token-for-the-tests"

fn with_server(scenario: fn()) {
  scenarios.run(main, settings: ["FEED_TOKENS=team:{token}", "--listen", "127.0.0.1:8090"], () => {
    sign_in_feed()
    scenario()
  })
}

// Sends a line on the named connection, which stays open, and returns what arrives.
fn send(connection: Str, line: Str) -> Text {
  write_bytes(connection, "{line}\n", 10s).bytes().utf8_lossy().trim_end()
}

fn sign_in_feed() { expect send("feed", "FEED {token}") == "OK" }

fn feed(line: Str) -> Text { send("feed", line) }

fn key_of(device: Str) -> Text { "the-secret-key-of-{device}" }

fn restart_after_power_loss() {
  power_loss()
  start([])
  scenarios.close("feed")
  sign_in_feed()
}

fn expect_last_reply(connection: Str, lines: Str, expected: Str) {
  reply = write_bytes(connection, "{lines}\n", 10s)
  expect reply.bytes().utf8_lossy() == "{expected}\n"
  expect reply.is_closed()
}

test "an account is opened once, and survives a power failure" {
  with_server(() => {
    expect feed("OPEN ann phone {key_of("phone")}") == "OK 1"
    restart_after_power_loss()
    expect feed("OPEN ann tablet {key_of("tablet")}") == "ERR exists"
  })
}

test "only the feed can send events" {
  with_server(() => {
    open = "OPEN ann phone {key_of("phone")}"
    expect_last_reply("guesser", "FEED a-wrong-token-of-some-length\n{open}", "ERR denied")
    expect_last_reply("stranger", open, "ERR unknown")
    expect feed(open) == "OK 1"
  })
}

test "a malformed word is refused, and a line that isn't a command ends the connection" {
  with_server(() => {
    expect feed("OPEN Ann phone {key_of("phone")}") == "ERR bad"
    expect feed("OPEN ann phone short-key") == "ERR bad"
    expect_last_reply("feed", "HELLO\nOPEN ann phone {key_of("phone")}", "ERR unknown")
    expect_last_reply("talker", "x".repeat(3_000), "ERR long")
  })
}

test "an event that can't be saved ends the connection" {
  with_server(() => {
    set_disk_fault(:full)
    expect_last_reply("feed", "OPEN ann phone {key_of("phone")}", "ERR down")
  })
}

// ## History

test "the history says which device vouched for which, and when" {
  with_server(() => {
    expect feed("AT 2027-01-01T00:00:00Z OPEN ann phone {key_of("phone")}") == "OK 1"
    expect feed("AT 2027-01-02T00:00:00Z ADD ann laptop {key_of("laptop")} BY phone") == "OK 2"
    expect feed("AT 2027-01-03T01:00:00+01:00 ADD ann tablet {key_of("tablet")}") == "OK 3"
    expect feed("AT 2027-01-04T00:00:00Z VOUCH ann tablet BY laptop") == "OK 4"
    expect feed("AT 2027-01-04T00:00:00Z REMOVE ann phone BY tablet") == "OK 5 phone=object"
    expect feed("HISTORY ann") == """
      OK 5
      1 2027-01-01T00:00:00.000Z open phone
      2 2027-01-02T00:00:00.000Z add laptop by phone
      3 2027-01-03T00:00:00.000Z add tablet
      4 2027-01-04T00:00:00.000Z vouch tablet by laptop
      5 2027-01-04T00:00:00.000Z remove phone by tablet
      """
    expect feed("HISTORY ann 4") == "OK 1\n5 2027-01-04T00:00:00.000Z remove phone by tablet"
    expect feed("HISTORY an") == "ERR no_account"
  })
}

test "a refused event changes nothing" {
  with_server(() => {
    expect feed("ADD ann laptop {key_of("laptop")}") == "ERR no_account"
    expect feed("OPEN ann phone {key_of("phone")}") == "OK 1"
    expect feed("ADD ann laptop {key_of("laptop")} BY ghost") == "ERR no_device"
    expect feed("ADD ann laptop {key_of("laptop")} BY phone") == "OK 2"
  })
}

test "the history stays in order, even if the clock is set back" {
  with_server(() => {
    expect feed("OPEN ann phone {key_of("phone")}") == "OK 1"
    expect feed("AT 2027-01-01T00:00:00Z REMOVE ann phone") == "ERR order"
    expect feed("AT 9999-01-01T00:00:00Z REMOVE ann phone") == "ERR future"
    expect feed("AT yesterday REMOVE ann phone") == "ERR bad"

    move_clock(-48h)
    expect feed("REMOVE ann phone") == "OK 2 phone=object"
    expect feed("HISTORY ann 1").starts_with("OK 1\n2 2027-03-01T")
  })
}

// ## Standing

test "the team sees each device's standing change with its verdicts, and with time" {
  with_server(() => {
    expect feed("OPEN ann phone {key_of("phone")}") == "OK 1"
    expect feed("ADD ann laptop {key_of("laptop")} BY phone") == "OK 2"
    expect feed("DEVICES ann") == "OK 2\nphone established\nlaptop doubtful"

    move_clock(7 * 24h)
    expect feed("REMOVE ann phone") == "OK 3 phone=object"
    expect feed("DEVICES ann") == "OK 2\nphone may_object removed\nlaptop established"
    expect feed("SUSPECT ann phone") == "OK 4"
    expect feed("DEVICES ann") == "OK 2\nphone doubtful suspect removed\nlaptop doubtful"
    expect feed("CONFIRM ann laptop") == "OK 5"
    expect feed("DEVICES ann") == "OK 2\nphone doubtful suspect removed\nlaptop established"
  })
}

// ## Notices

const attempt = "RECOVER ann thief@example.com Firefox in Lisbon"

// Ann has an established phone and laptop, and a thief has just added a device. That's 3 events.
fn with_intruder(scenario: fn()) {
  with_server(() => {
    expect feed("AT 2027-01-01T00:00:00Z OPEN ann phone {key_of("phone")}") == "OK 1"
    expect feed("AT 2027-01-02T00:00:00Z ADD ann laptop {key_of("laptop")} BY phone") == "OK 2"
    expect feed("ADD ann thief {key_of("thief")} BY laptop") == "OK 3"
    scenario()
  })
}

test "the feed learns who is told of a recovery attempt, and how much" {
  with_intruder(() => {
    expect feed("REMOVE ann phone BY thief") == "OK 4 phone=object"
    expect feed(attempt) == "OK 5 phone=object laptop=full thief=bare"
    expect feed("SUSPECT ann laptop") == "OK 6"
    move_clock(30 * 24h)
    expect feed(attempt) == "OK 7 laptop=bare thief=bare"
  })
}

test "an attempt's details can't hold control characters" {
  with_intruder(() => {
    expect feed("RECOVER ann a\u{1b}b@example.com Lisbon") == "ERR bad"
    expect feed("RECOVER ann a@example.com Lisbon\u{85}NOTICE") == "ERR bad"
    expect feed("RECOVER ann zoë@example.com São\rPaulo").starts_with("OK 4 ")
    expect feed("HISTORY ann 3").ends_with(" recover zoë@example.com São Paulo")
  })
}
