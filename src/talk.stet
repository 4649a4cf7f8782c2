// Finds out who is on a new connection, and says why a connection is ending.
import error
import net
import server/auth_throttle
import server/config
import server/listener
import ./feed
import ./listening
import ./protocol
import ./refusal { Refusal }
import ./seats
import ./state { database }

pub const options: listener.Options = listener.Options {
  request_read_timeout: 30s,
  shutdown_timeout: 4s,
  files_per_connection: 0,
}

pub fn handle_connection(edit connection: listener.Connection, feed_tokens: config.Tokens) {
  greet_and_serve(edit connection, feed_tokens) catch e {
    match e {
      listener.EndReason(reason) => fail reason
      Refusal(reason) => connection.send("ERR {reason.name}\n")

      // The request may or may not have been saved, so those that follow it mustn't run.
      error.Error(failure) => {
        Log.line("the store failed: {failure}")
        connection.send("ERR down\n")
      }
    }
  }
}

fn greet_and_serve(edit connection: listener.Connection, feed_tokens: config.Tokens) {
  connection.mark_idle()
  match protocol.parse_greeting(connection.read_line(protocol.max_line_size)) {
    :feed(token) => match auth_throttle.verify_token_text(connection.socket, token, feed_tokens) {
      :valid(_) => feed.serve(edit connection)
      :invalid => fail Refusal.denied
      :try_later => connection.send("ERR busy\n")
    }
    :listen(account, device, key, after) => {
      who = database.state().sign_in(account, device, key) else fail Refusal.denied
      seats.while_seated(who, () => listening.serve(edit connection, who, after))
    }
  }
}

pub fn send_goodbye(socket: net.Conn, reason: listener.EndReason) {
  match reason {
    :full => _ = Net.write(socket, "ERR busy\n")
    :too_long => _ = Net.write(socket, "ERR long\n")
    :draining | :idle | :stopped(_) | :closed | :aborted => {}
  }
}
