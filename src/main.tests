// These tests run the real main on a simulated network and clock.
import server/scenarios { checkpoint, send_sigterm, write_bytes }

with scenarios

// Starts a press with four keys, and runs `scenario` against it.
fn with_server(scenario: fn()) {
  scenarios.run(main, settings: ["--listen", "127.0.0.1:8090", "--keys", "4"], scenario)
}

// Sends a request on the named connection, which stays open, and returns the reply.
fn send(connection: Str, request: Str) -> Text {
  write_bytes(connection, "{request}\n", 10s).bytes().utf8_lossy().trim_end()
}

test "the keys start shut" {
  with_server(() => {
    expect send("a", "KEYS") == """
      key 1 opening=0 free
      key 2 opening=0 free
      key 3 opening=0 free
      key 4 opening=0 free
      OK keys=4 bend=200
      """
  })
}

test "one client's lock holds against another's SET" {
  with_server(() => {
    expect send("a", "SET 1 300\nLOCK 1") == "OK\nOK"
    expect send("b", "SET 2 501") == "ERR locked that would move a locked key"
    expect send("b", "SET 2 500") == "OK"
    expect send("b", "KEYS") == """
      key 1 opening=300 locked
      key 2 opening=500 free
      key 3 opening=300 free
      key 4 opening=100 free
      OK keys=4 bend=200
      """

    expect send("a", "UNLOCK 1\nSET 2 501") == "OK\nOK"
  })
}

test "a key or an opening that's out of range is refused" {
  with_server(() => {
    for request in ["SET 0 1", "SET 1 1001", "SET 1 -1", "LOCK x", "LOCK 99999999999999999999"] {
      expect send("a", request).starts_with("ERR bad_value ")
    }

    for request in ["SET 5 1", "LOCK 5", "UNLOCK 5"] {
      expect send("a", request).starts_with("ERR no_such_key ")
    }
  })
}

test "a line that isn't a command closes the connection, but a wrong argument doesn't" {
  with_server(() => {
    expect send("a", "KEYS 1").starts_with("ERR arguments ")

    reply = write_bytes("a", "HELLO\nKEYS\n", 1s)
    expect reply.bytes() == "ERR unknown there's no such command\n"
    expect reply.is_closed()
  })
}

test "a line that's too long is refused" {
  with_server(() => {
    expect send("a", "KEYS{" ".repeat(2000)}") == "ERR too_long a line may have 1024 bytes"
  })
}

test "a shutdown doesn't wait for an idle client" {
  with_server(() => {
    expect send("a", "KEYS").ends_with("OK keys=4 bend=200")
    since = checkpoint()
    send_sigterm()
    expect since.exit_codes() == [0]
    elapsed_ms = checkpoint().at - since.at
    expect elapsed_ms < 1000
  })
}
