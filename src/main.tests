// These tests run the real main on a simulated network, disk and clock.
import server/scenarios { power_loss, set_disk_fault, start, write_bytes }

with scenarios

const token = "a-token-for-the-tests"

fn with_server(scenario: fn()) {
  scenarios.run(main, settings: ["FEED_TOKENS=team:{token}", "--listen", "127.0.0.1:8090"], () => {
    sign_in_feed()
    scenario()
  })
}

// Sends a line on the named connection, which stays open, and returns what arrives.
fn send(connection: Str, line: Str) -> Text {
  write_bytes(connection, "{line}\n", 10s).bytes().utf8_lossy().trim_end()
}

fn sign_in_feed() { expect send("feed", "FEED {token}") == "OK" }

fn feed(line: Str) -> Text { send("feed", line) }

fn key_of(device: Str) -> Text { "the-secret-key-of-{device}" }

fn restart_after_power_loss() {
  power_loss()
  start([])
  scenarios.close("feed")
  sign_in_feed()
}

fn expect_last_reply(connection: Str, lines: Str, expected: Str) {
  reply = write_bytes(connection, "{lines}\n", 10s)
  expect reply.bytes().utf8_lossy() == "{expected}\n"
  expect reply.is_closed()
}

test "an account is opened once, and survives a power failure" {
  with_server(() => {
    expect feed("OPEN ann phone {key_of("phone")}") == "OK"
    restart_after_power_loss()
    expect feed("OPEN ann tablet {key_of("tablet")}") == "ERR exists"
  })
}

test "only the feed can send events" {
  with_server(() => {
    open = "OPEN ann phone {key_of("phone")}"
    expect_last_reply("guesser", "FEED a-wrong-token-of-some-length\n{open}", "ERR denied")
    expect_last_reply("stranger", open, "ERR unknown")
    expect feed(open) == "OK"
  })
}

test "a malformed word is refused, and a line that isn't a command ends the connection" {
  with_server(() => {
    expect feed("OPEN Ann phone {key_of("phone")}") == "ERR bad"
    expect feed("OPEN ann phone short-key") == "ERR bad"
    expect_last_reply("feed", "HELLO\nOPEN ann phone {key_of("phone")}", "ERR unknown")
    expect_last_reply("talker", "x".repeat(3_000), "ERR long")
  })
}

test "an event that can't be saved ends the connection" {
  with_server(() => {
    set_disk_fault(:full)
    expect_last_reply("feed", "OPEN ann phone {key_of("phone")}", "ERR down")
  })
}
