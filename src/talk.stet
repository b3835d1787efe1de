// Handles one connection: it reads each line, carries it out, and sends the reply.
import net
import shared_state { SharedState }
import server/listener
import ./blade { Blade }
import ./protocol { Request }
import ./reports

const max_line_size = 1024

// All connections work the same press. A change that's refused leaves it as it was.
pub shared port Shared = SharedState<Blade>

pub const options: listener.Options = listener.Options {
  idle_timeout: 10m,
  request_read_timeout: 30s,
  shutdown_timeout: 4s,
  files_per_connection: 0,
}

pub fn handle_connection(edit connection: listener.Connection) {
  loop {
    connection.mark_idle()  // A shutdown doesn't wait for a connection that is between requests.
    line = connection.read_line(max_line_size)
    reply = respond(protocol.parse(line)) catch refusal {
      message = "ERR {refusal.name} {refusal.explanation}"

      // The client may be speaking another protocol, so its later lines mustn't run as commands.
      if refusal is :unknown { return connection.send("{message}\n") }
      message
    }

    connection.send("{reply}\n")
  }
}

fn respond(request: Request) -> Text {
  match request {
    :keys => shared_state.read(Shared, blade => reports.keys(blade))
    :set(key, opening) => {
      shared_state.change(Shared, (blade, _) => blade.set(key, opening))
      "OK"
    }
    :set_lock(key, is_locked) => {
      shared_state.change(Shared, (blade, _) => blade.set_lock(key, is_locked))
      "OK"
    }
  }
}

pub fn send_goodbye(socket: net.Conn, reason: listener.EndReason) {
  match reason {
    :full => _ = Net.write(socket, "ERR full the server has too many connections\n")
    :too_long => _ = Net.write(socket, "ERR too_long a line may have {max_line_size} bytes\n")
    :draining | :idle | :stopped(_) | :closed | :aborted => {}
  }
}
