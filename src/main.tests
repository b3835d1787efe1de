// These tests run the real main on a simulated network and clock.
import server/scenarios { checkpoint, send_sigterm, write_bytes }

with scenarios

// Starts a press with four keys, and runs `scenario` against it.
fn with_server(scenario: fn()) {
  scenarios.run(main, settings: ["--listen", "127.0.0.1:8090", "--keys", "4"], scenario)
}

// Sends a request on the named connection, which stays open, and returns the reply.
fn send(connection: Str, request: Str) -> Text {
  write_bytes(connection, "{request}\n", 10s).bytes().utf8_lossy().trim_end()
}

test "the keys start shut" {
  with_server(() => {
    expect send("a", "KEYS") == """
      key 1 opening=0 free
      key 2 opening=0 free
      key 3 opening=0 free
      key 4 opening=0 free
      OK keys=4 bend=200
      """
  })
}

test "a line that isn't a command closes the connection, but a wrong argument doesn't" {
  with_server(() => {
    expect send("a", "KEYS 1").starts_with("ERR arguments ")

    reply = write_bytes("a", "HELLO\nKEYS\n", 1s)
    expect reply.bytes() == "ERR unknown there's no such command\n"
    expect reply.is_closed()
  })
}

test "a line that's too long is refused" {
  with_server(() => {
    expect send("a", "KEYS{" ".repeat(2000)}") == "ERR too_long a line may have 1024 bytes"
  })
}

test "a shutdown doesn't wait for an idle client" {
  with_server(() => {
    expect send("a", "KEYS").ends_with("OK keys=4 bend=200")
    since = checkpoint()
    send_sigterm()
    expect since.exit_codes() == [0]
    elapsed_ms = checkpoint().at - since.at
    expect elapsed_ms < 1000
  })
}
