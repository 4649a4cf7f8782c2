// What the scenes share. A scene runs the real main on a simulated network, disk and clock, which
// starts on 2027-03-01 just after 09:00.
import time
import server/scenarios { close, power_loss, start, write_bytes, write_bytes_until }
import ../main { run_scene, token }

// ## Connections

// Sends a line on the named connection, which stays open, and returns what arrives.
pub fn send(connection: Str, line: Str) -> Text {
  write_bytes(connection, "{line}\n", 10s).bytes().utf8_lossy().trim_end()
}

pub fn receive(connection: Str) -> Text {
  write_bytes(connection, "", 1s).bytes().utf8_lossy().trim_end()
}

pub fn expect_last_reply(connection: Str, lines: Str, expected: Str) {
  reply = write_bytes(connection, "{lines}\n", 10s)
  expect reply.bytes().utf8_lossy() == "{expected}\n"
  expect reply.is_closed()
}

// ## The feed

pub fn sign_in_feed(connection: Str = "feed") { expect send(connection, "FEED {token}") == "OK" }

pub fn sign_in_feed_again() {
  close("feed")
  sign_in_feed()
}

pub fn restart_after_power_loss() {
  power_loss()
  start([])
  sign_in_feed_again()
}

pub fn feed(line: Str) -> Text { send("feed", line) }

// Sends just these bytes, with no line feed after them.
pub fn feed_bytes(bytes: [u8]) -> Text { write_bytes("feed", bytes, 1s).bytes().utf8_lossy() }

// Sends the events together, and reads on through the pauses between their replies.
pub fn feed_all(events: [Text], last_number: Int) {
  ending = "\nOK {last_number}\n"
  replies =
    write_bytes_until("feed", "{events.join("\n")}\n", 5m, it => it.bytes().ends_with(ending))
  expect replies.bytes().ends_with(ending)
}

// Returns a listing's lines, without their times.
pub fn untimed_listing(request: Str) -> List<Text> {
  feed(request).lines()[1..].map(line => {
    words = line.words().list()
    "{words[0]} {words[2..].join(" ")}"
  })
}

pub fn objections(request: Str = "OBJECTIONS") -> List<Text> { untimed_listing(request) }

pub fn attempts(request: Str = "ATTEMPTS ann") -> List<Text> { untimed_listing(request) }

// ## Events, and what's told of them

pub fn key_of(device: Str) -> Text { "the-secret-key-of-{device}" }

pub fn opening(account: Str) -> Text { "OPEN {account} phone {key_of("phone")}" }

pub fn addition(account: Str, device: Str, by: Str? = none) -> Text {
  line = "ADD {account} {device} {key_of(device)}"
  if by is some(voucher) { "{line} BY {voucher}" } else { line }
}

pub const attempt = "RECOVER ann thief@example.com Firefox in Lisbon"

pub const full_details = "recovery full thief@example.com Firefox in Lisbon"

pub const full_grant = "granted 4 to thief@example.com Firefox in Lisbon"

// How a reply lists Ann's phone and laptop, and the thief's device.
pub const bare_for_all = "phone=bare laptop=bare thief=bare"
pub const full_for_owner = "phone=full laptop=full thief=bare"

pub const eighty_hours_ago = "AT 2027-02-25T16:00:00Z"

// ## Devices

// Connects one of Ann's devices, and returns the notices that were waiting for it.
pub fn listen(device: Str, after: Int = 0) -> Text {
  reply = send(device, "LISTEN ann {device} {key_of(device)} {after}")
  expect reply.starts_with("OK")
  reply.trim_prefix("OK").trim()
}

pub fn listen_again(device: Str, after: Int = 0) -> Text {
  close(device)
  listen(device, after)
}

// Leaves out each notice's first word and its time, and writes CODE for an objection code.
pub fn gist(notices: Str) -> List<Text> {
  notices.lines().map(line => {
    words = line.words().list()
    expect words[0] == "NOTICE" and time.parse(words[2]) is not none
    rest = words[3..].map(word => if word.size == 32 { "CODE" } else { word })
    "{words[1]} {rest.join(" ")}"
  })
}

pub fn code_in(notice: Str) -> Text { notice.words().get(5) else panic("the notice has no code") }

// ## Where a scene starts

// The broker has no accounts, and the feed has signed in.
pub fn with_server(scenario: fn()) {
  run_scene(() => {
    sign_in_feed()
    scenario()
  })
}

// Ann's phone is established, and her laptop is new. Both are listening. That's 2 events.
pub fn with_new_laptop(scenario: fn()) {
  with_server(() => {
    expect feed(opening("ann")) == "OK 1"
    expect feed(addition("ann", "laptop", by: "phone")) == "OK 2"
    for device in ["phone", "laptop"] { expect listen(device) == "" }
    scenario()
  })
}

// Ann has an established phone and laptop, and a thief has just added a device. That's 3 events.
pub fn with_intruder(scenario: fn()) {
  with_server(() => {
    expect feed("AT 2027-01-01T00:00:00Z {opening("ann")}") == "OK 1"
    expect feed("AT 2027-01-02T00:00:00Z {addition("ann", "laptop", by: "phone")}") == "OK 2"
    expect feed(addition("ann", "thief", by: "laptop")) == "OK 3"
    scenario()
  })
}

// Ann's phone and laptop are established, and a thief's device isn't. Event 4 is an attempt that
// was made four days ago, and all three devices have heard of it and are still listening.
pub fn with_old_attempt(scenario: fn()) {
  with_server(() => {
    expect feed("AT 2026-12-31T00:00:00Z {opening("ann")}") == "OK 1"
    expect feed("AT 2027-01-10T00:00:00Z {addition("ann", "laptop", by: "phone")}") == "OK 2"
    expect feed("AT 2027-02-24T00:00:00Z {addition("ann", "thief")}") == "OK 3"
    expect feed("AT 2027-02-25T00:00:00Z {attempt}") == "OK 4 phone=full laptop=full thief=bare"
    for device in ["phone", "laptop", "thief"] { _ = listen(device) }
    scenario()
  })
}
