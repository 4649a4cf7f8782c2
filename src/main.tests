// Runs the real main for the tests in scenes/, and tests what any connection may send.
import server/scenarios
import ./scenes/helpers {
  addition, expect_last_reply, feed, key_of, opening, sign_in_feed_again, with_old_attempt,
  with_server,
}

with scenarios

pub const token = "a-token-for-the-tests"

const settings: List<Str> = ["FEED_TOKENS=team:{token}", "--listen", "127.0.0.1:8090"]

pub fn run_scene(scenario: fn()) { scenarios.run(main, settings: settings, scenario) }

fn small_broker() -> u8 {
  run_broker(listener.Options { ..talk.options, max_connections: 16 }) catch _ { return 1 }
  0
}

pub fn run_scene_with_16_connections(scenario: fn()) {
  scenarios.run(small_broker, settings: settings, scenario)
}

test "only the feed can send events" {
  with_server(() => {
    open = opening("ann")
    expect_last_reply("guesser", "FEED a-wrong-token-of-some-length\n{open}", "ERR denied")
    expect_last_reply("stranger", open, "ERR unknown")
    expect feed(open) == "OK 1"
  })
}

test "a malformed word is refused, and a line that isn't a command ends the connection" {
  with_server(() => {
    expect feed(opening("Ann")) == "ERR bad"
    expect feed("OPEN ann phone short-key") == "ERR bad"
    expect_last_reply("feed", "HELLO\n{opening("ann")}", "ERR unknown")
    expect_last_reply("talker", "x".repeat(3_000), "ERR long")
  })
}

test "a key or a name is taken just within its limits" {
  with_old_attempt(() => {
    for key in ["k".repeat(15), "k".repeat(129), "é".repeat(16)] {
      expect feed("ADD ann tablet {key}") == "ERR bad"
    }

    expect feed(addition("ann", "d".repeat(65))) == "ERR bad"
    expect feed("ADD ann tablet {"k".repeat(16)}") == "OK 5"
    expect feed("ADD ann watch {"k".repeat(128)}") == "OK 6"
    expect feed(addition("ann", "d".repeat(64))) == "OK 7"
  })
}

test "a malformed word in a device's first line ends the connection" {
  with_old_attempt(() => {
    for ending in ["{key_of("phone")} four", "{key_of("phone")} -1", "short"] {
      expect_last_reply(ending, "LISTEN ann phone {ending}", "ERR bad")
    }
  })
}

test "nothing runs after a line that's too long, or isn't exactly a command" {
  refusals: List<(Text, Text)> = [
    ("DEVICES ann".pad_end(2_049), "ERR long"),
    ("", "ERR unknown"),
    ("devices ann", "ERR unknown"),
    ("REMOVE ann phone by thief", "ERR unknown"),
  ]

  with_old_attempt(() => {
    expect feed("DEVICES ann".pad_end(2_048))
      == "OK 3\nphone established\nlaptop established\nthief doubtful"
    for (line, reply) in refusals {
      expect_last_reply("feed", "{line}\nDENY ann 4", reply)
      sign_in_feed_again()
    }

    expect feed("HISTORY ann 4") == "OK 0"
  })
}
