// Finds out who is on a new connection, and says why a connection is ending.
import error
import net
import tasks
import server/auth_throttle
import server/config
import server/listener
import ./events { Number }
import ./feed
import ./listening
import ./protocol
import ./refusal { Refusal }
import ./seats
import ./state { database, SignedIn }

pub const options: listener.Options = listener.Options {
  request_read_timeout: 30s,
  shutdown_timeout: 4s,
  files_per_connection: 0,
  memory_per_connection: 128 << 10,  // for a page of the longest notices, and a burst of requests
}

type Caller = feed | device(SignedIn, after: Number)

pub fn handle_connection(edit connection: listener.Connection, feed_tokens: config.Tokens) {
  match explain_failure(edit connection, it => greet(edit it, feed_tokens)) {
    none => hang_up(edit connection)
    some(:feed) => _ = explain_failure(edit connection, it => feed.serve(edit it))

    // A device's last reply may wait for it to read, so it needs its seat until it's hung up on.
    some(:device(who, after)) => seats.while_seated(who, () => {
      _ = explain_failure(edit connection, it => listening.serve(edit it, who, after))
      hang_up(edit connection)
    })
  }
}

fn greet(edit connection: listener.Connection, feed_tokens: config.Tokens) -> Caller {
  connection.mark_idle()
  match protocol.parse_greeting(connection.read_line(protocol.max_line_size)) {
    :feed(token) => match auth_throttle.verify_token_text(connection.socket, token, feed_tokens) {
      :valid(_) => :feed
      :invalid => fail Refusal.denied
      :try_later => fail Refusal.busy
    }
    :listen(account, device, key, after) =>
      :device(database.state().sign_in(account, device, key) else fail Refusal.denied, after)
  }
}

// Returns none if `talk` ended the conversation, after telling the client why.
fn explain_failure<T>(
  edit connection: listener.Connection,
  talk: fn(edit listener.Connection) -> T fails listener.EndReason | Refusal | error.Error,
) -> T? {
  talk(edit connection) catch e {
    match e {
      listener.EndReason(:closed) => {}
      listener.EndReason(:too_long) => connection.send("ERR long\n")
      listener.EndReason(reason) => fail reason
      Refusal(reason) => connection.send("ERR {reason.name}\n")

      // The request may or may not have been saved, so those that follow it mustn't run.
      error.Error(failure) => {
        if not tasks.is_canceled() { Log.line("the store failed: {failure}") }
        connection.send("ERR down\n")
      }
    }

    return none
  }
}

// The listener would wait for a client that's still sending, and enough of those would fill it.
// Only a feed is trusted with that wait.
fn hang_up(edit connection: listener.Connection) {
  connection.flush()
  Net.close(connection.socket)
}

pub fn send_goodbye(socket: net.Conn, reason: listener.EndReason) {
  match reason {
    :full => _ = Net.write(socket, "ERR busy\n")
    :too_long | :draining | :idle | :stopped(_) | :closed | :aborted => {}
  }
}
