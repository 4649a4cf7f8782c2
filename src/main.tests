// Runs the real main for the tests in scenes/, and tests what any connection may send.
import server/scenarios
import ./scenes/helpers { expect_last_reply, feed, opening, with_server }

with scenarios

pub const token = "a-token-for-the-tests"

const settings: List<Str> = ["FEED_TOKENS=team:{token}", "--listen", "127.0.0.1:8090"]

pub fn run_scene(scenario: fn()) { scenarios.run(main, settings: settings, scenario) }

fn small_broker() -> u8 {
  run_broker(listener.Options { ..talk.options, max_connections: 16 }) catch _ { return 1 }
  0
}

pub fn run_scene_with_16_connections(scenario: fn()) {
  scenarios.run(small_broker, settings: settings, scenario)
}

test "only the feed can send events" {
  with_server(() => {
    open = opening("ann")
    expect_last_reply("guesser", "FEED a-wrong-token-of-some-length\n{open}", "ERR denied")
    expect_last_reply("stranger", open, "ERR unknown")
    expect feed(open) == "OK 1"
  })
}

test "a malformed word is refused, and a line that isn't a command ends the connection" {
  with_server(() => {
    expect feed(opening("Ann")) == "ERR bad"
    expect feed("OPEN ann phone short-key") == "ERR bad"
    expect_last_reply("feed", "HELLO\n{opening("ann")}", "ERR unknown")
    expect_last_reply("talker", "x".repeat(3_000), "ERR long")
  })
}
