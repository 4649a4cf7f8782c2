// Serves the recovery team's feed. An event gets its reply only once it's safely on disk.
import server/listener
import server/rules
import server/store
import ./accounts { Account }
import ./clock
import ./protocol { max_line_size, Request }
import ./refusal { Refusal }
import ./state { database }
import ./trust

pub fn serve(edit connection: listener.Connection) {
  connection.idle_timeout = forever  // Events may be far apart.
  connection.send("OK\n")
  loop {
    connection.mark_idle()
    line = connection.read_line(max_line_size) catch :too_long {
      connection.peek(max_line_size + 1)
    }

    reply = respond(protocol.parse_request(line)) catch Refusal(reason) {
      if reason.ends_connection() { fail reason }
      "ERR {reason.name}"
    }

    connection.send("{reply}\n")

    // This comes last, so that a thief can't delay an event's notices by making its line long.
    if line.size > max_line_size { drop_line(edit connection) }
  }
}

// Unlike `skip_line`, this doesn't count toward `request_read_timeout`, so no line is too long.
fn drop_line(edit connection: listener.Connection) {
  while not connection.buffered().has('\n') {
    connection.skip(connection.buffered_size())
    connection.mark_idle()
    connection.fill_buffer()
  }

  connection.skip_line()
}

fn respond(request: Request) -> Text {
  match request {
    :record(account, event, at) => {
      recorded = database.change(
        rules.no_caller(),
        (state, _) => state.record(account, event, at, clock.now()),
      )
      told = recorded.audience.map(it => " {it.device}={it.disclosure.name}")
      "OK {recorded.number}{told.join("")}"
    }
    :devices(account) => listing(describe_devices(database.state().account(account), clock.now()))
    :history(account, after) => {
      entries = store.read_state(database.state(), state => state.history_after(account, after))
      listing(entries.map(((number, entry)) => "{number} {entry.describe()}"))
    }
    :attempts(account, after) => {
      now = clock.now()
      attempts =
        store.read_state(database.state(), state => state.attempts_after(account, after, now))
      listing(attempts.map(it => "{it.number} {it.at} {it.status.describe()}"))
    }
    :objections(after) => {
      objections = store.read_state(database.state(), state => state.objections_after(after))
      listing(objections.map(((id, it)) => "{id} {it.at} {it.account} {it.device} {it.event}"))
    }
  }
}

fn describe_devices(account: Account, now: Moment) -> List<Text> {
  var lines = List<Text>()
  for position, standing in trust.standings(account, now) {
    device = account.devices[position]
    var line = "{device.name} {standing.name}"
    if device.is_suspect { line.add(" suspect") }
    if device.removed_at is not none { line.add(" removed") }
    lines.push(line)
  }

  lines
}

fn listing(lines: [Text]) -> Text { (["OK {lines.size}"] + lines).join("\n") }
