// Works the built server over real sockets. PROGRAM is its path, and PORT is a free port.
import exec
import net
import settings
import server/listener

// Sends a request, and returns the lines of its reply. The last of them has to begin with OK.
fn ask(edit client: listener.Connection, request: Str) -> List<Text> {
  client.send("{request}\n")
  var lines = List<Text>()
  loop {
    line = client.read_line(4096).utf8_lossy()
    if line.starts_with("ERR") { panic("{request}: {line}") }
    lines.push(line)
    if line.starts_with("OK") { return lines }
  }
}

fn main() {
  program = Env.get("PROGRAM") else panic("PROGRAM isn't set")
  port = settings.port("PORT") else panic("PORT isn't set")
  command = exec.any_program(program, ["--listen", "127.0.0.1:{port}", "--keys", "64"])
  :started(server) = exec.start(command, exec.Start { output: :pipe, error: :inherit })
    else panic("the server didn't start")
  if Exec.stream(server, :output)?.next() is none { panic("the server didn't start") }

  socket = net.connect("127.0.0.1", port)
  var client = listener.wrap_outgoing(socket.id(), 60s)
  if ask(edit client, "KEYS").size != 65 { panic("the wrong number of keys") }

  if exec.stop(server, :term, 10s) is not :exited(0) { panic("the server didn't stop cleanly") }
}
