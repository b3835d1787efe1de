// What closes a connection, and what a shutdown does.
import server/scenarios { checkpoint, send_sigterm, write_bytes }
import ../main { with_small_press }
import ./helpers { send }

with scenarios

test "a line that isn't a command closes the connection, but a wrong argument doesn't" {
  with_small_press(() => {
    expect send("a", "KEYS 1").starts_with("ERR arguments ")

    reply = write_bytes("a", "HELLO\nKEYS\n", 1s)
    expect reply.bytes() == "ERR unknown there's no such command\n"
    expect reply.is_closed()
  })
}

test "a line that's too long is refused" {
  with_small_press(() => {
    expect send("a", "KEYS{" ".repeat(2000)}") == "ERR too_long a line may have 1024 bytes"
  })
}

test "a shutdown doesn't wait for an idle client" {
  with_small_press(() => {
    expect send("a", "KEYS").ends_with("OK keys=4 bend=200")
    since = checkpoint()
    send_sigterm()
    expect since.exit_codes() == [0]
    elapsed_ms = checkpoint().at - since.at
    expect elapsed_ms < 1000
  })
}
