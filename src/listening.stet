// Sends a device its notices, first those that are waiting and then each as it's saved. They're
// read from the store, so a slow device delays nobody else and misses nothing.
import tasks
import server/listener
import server/rules
import server/slots
import server/store
import ./clock
import ./events { Number }
import ./protocol
import ./refusal { Refusal }
import ./state { database, SignedIn }

pub fn serve(edit connection: listener.Connection, who: SignedIn, after: Number) {
  connection.idle_timeout = forever  // TCP keepalive drops a device that has died.
  connection.send("OK\n")

  // If the device is ahead of the history, older data was put back, and its numbers will be reused.
  var last_sent = if after > who.latest_event { 0 } else { after }
  loop {
    last_sent = send_page(edit connection, who, last_sent)
    connection.flush()  // Or a burst of requests would make its output pile up in memory.

    news = database.watch(state => state.has_notice_after(who, last_sent))
    connection.mark_idle()
    input = connection.read_line_or(
      protocol.max_line_size,
      news.key,
      () => news.is_due(),
    ) catch :closed {
      // A device that has stopped sending may still be reading.
      if not news.is_due() { return }
      none
    }

    if input is some(line) { connection.send("{respond(who, line)}\n") }

    // This comes last, so that a device is sent its first page before it could lose its seat.
    wait_for_turn(who)
  }
}

// An account's devices go one at a time, and other tasks run between them. So however many it has,
// they hold up the feed and other accounts no more than one would.
fn wait_for_turn(who: SignedIn) {
  _ = slots.run_when_free(who.account, () => 1, forever, () => tasks.sleep(0s))
    else fail listener.EndReason.aborted
}

fn respond(who: SignedIn, line: [u8]) -> Text {
  save_protest(who, line) catch Refusal(reason) {
    if reason.ends_connection() { fail reason }
    return "ERR {reason.name}"
  }

  "OK"
}

fn save_protest(who: SignedIn, line: [u8]) {
  (event, protest) = protocol.parse_protest(line)
  database.change(rules.no_caller(), (state, _) => state.protest(who, event, protest, clock.now()))
}

// Sends a page of the notices that follow `after`, and returns the number to go on from.
fn send_page(edit connection: listener.Connection, who: SignedIn, after: Number) -> Number {
  notices = store.read_state(database.state(), state => state.notices_after(who, after))
  last = notices.last() else return after

  // That read may have waited for the disk, so the standing is worked out after it.
  lines = database.state().lines_for(who, notices, clock.now())
  connection.send("{lines.join("\n")}\n")
  last.number
}
