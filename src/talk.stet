// Handles one connection: it reads each line, carries out the request and sends the reply.
import net
import shared_state
import server/listener
import ./commands
import ./protocol
import ./queries
import ./rejection { Rejection }
import ./state { Shared }

const max_line_size = 4_096

pub const options: listener.Options = listener.Options {
  idle_timeout: 2h,  // A caller may have nothing to say for the whole of a long closure.
  request_read_timeout: 30s,
  shutdown_timeout: 4s,
  files_per_connection: 0,
}

pub fn handle_connection(edit connection: listener.Connection) {
  loop {
    connection.mark_idle()  // A shutdown doesn't wait for a connection that is between requests.
    line = connection.read_line(max_line_size)
    reply = respond(line) catch rejection {
      // The client may be speaking another protocol, so its later lines mustn't run as commands.
      if rejection is :unknown { return connection.send("{refusal(rejection)}\n") }
      refusal(rejection)
    }

    connection.send("{reply}\n")
  }
}

fn respond(line: [u8]) -> Text {
  match protocol.parse(line) {
    :query(query) => shared_state.read(Shared, state => queries.run(state, query))
    :command(command) =>
      shared_state.change(Shared, (state, _) => commands.run(edit state, command))
  }
}

fn refusal(rejection: Rejection) -> Text { "ERR {rejection.name} {rejection.message}" }

pub fn send_goodbye(socket: net.Conn, reason: listener.EndReason) {
  match reason {
    :full => _ = Net.write(socket, "ERR crowded the server has too many callers\n")
    :too_long => _ = Net.write(socket, "ERR long a line has at most {max_line_size} bytes\n")
    :draining | :idle | :stopped(_) | :closed | :aborted => {}
  }
}
