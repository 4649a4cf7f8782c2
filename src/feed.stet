// Serves the recovery team's feed. An event gets its reply only once it's safely on disk.
import server/listener
import server/rules
import ./protocol { Request }
import ./refusal { Refusal }
import ./state { database }

pub fn serve(edit connection: listener.Connection) {
  connection.send("OK\n")
  loop {
    connection.mark_idle()
    line = connection.read_line(protocol.max_line_size)
    reply = respond(protocol.parse_request(line)) catch Refusal(reason) {
      if reason.ends_connection() { fail reason }
      "ERR {reason.name}"
    }

    connection.send("{reply}\n")
  }
}

fn respond(request: Request) -> Text {
  match request {
    :open(account, device, key) => {
      database.change(rules.no_caller(), (state, tx) => state.open(account, device, key, tx.now))
      "OK"
    }
  }
}
