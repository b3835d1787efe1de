// What closes a connection, and what a shutdown does.
import server/scenarios { checkpoint, send_sigterm, write_bytes }
import ../main { with_options, with_small_press }
import ./helpers { send }

with scenarios

test "a line that isn't a command closes the connection, but a wrong argument doesn't" {
  with_small_press(() => {
    expect send("a", "KEYS 1").starts_with("ERR arguments ")

    reply = write_bytes("a", "HELLO\nKEYS\n", 1s)
    expect reply.bytes() == "ERR unknown there's no such command\n"
    expect reply.is_closed()
  })
}

test "every command knows when it has the wrong number of arguments" {
  with_small_press(() => {
    for command in ["KEYS", "PRESET", "STATUS", "SET", "JOB", "PAGE", "RUN", "TARGET"] {
      expect send("a", "{command} 1").starts_with("ERR arguments ")
    }

    for command in ["LOCK", "UNLOCK", "SERVICE", "CANCEL", "STRIPS", "CONFLICTS"] {
      expect send("a", command).starts_with("ERR arguments ")
      expect send("a", "{command} 1 1").starts_with("ERR arguments ")
    }
  })
}

test "an empty line and a command in lower case are unknown, and close the connection" {
  line = each("", "status")
  with_options("", () => {
    reply = write_bytes("a", "{line}\n", 1s)
    expect reply.bytes() == "ERR unknown there's no such command\n" and reply.is_closed()
  })
}

test "a line may have 1,024 bytes before its LF or CR LF, and one more closes the connection" {
  ending = each("\n", "\r\n")
  with_options("", () => {
    for line in ["STATUS", "STATUS".pad_end(1024)] {
      expect write_bytes("a", "{line}{ending}", 1s).bytes() == "OK idle\n"
    }

    reply = write_bytes("a", "{"STATUS".pad_end(1025)}{ending}", 1s)
    expect reply.bytes() == "ERR too_long a line may have 1024 bytes\n" and reply.is_closed()
  })
}

test "a line that's too long is refused" {
  with_small_press(() => {
    expect send("a", "KEYS{" ".repeat(2000)}") == "ERR too_long a line may have 1024 bytes"
  })
}

test "a shutdown doesn't wait for an idle client" {
  with_small_press(() => {
    expect send("a", "KEYS").ends_with("OK keys=4 bend=200")
    since = checkpoint()
    send_sigterm()
    expect since.exit_codes() == [0]
    elapsed_ms = checkpoint().at - since.at
    expect elapsed_ms < 1000
  })
}
