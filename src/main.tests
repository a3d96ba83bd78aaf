// These tests run the real main on a simulated network, disk and clock.
import server/scenarios { checkpoint, power_loss, send_sigterm, start, write_bytes }

with scenarios

fn with_server(scenario: fn()) {
  scenarios.run(main, settings: ["--listen", "127.0.0.1:8090"], scenario)
}

// Sends a request on the named connection, which stays open. Returns the reply, which is empty if
// there wasn't one.
fn send(connection: Str, request: Str) -> Text {
  write_bytes(connection, "{request}\n", 10s).bytes().utf8_lossy().trim_end()
}

test "references survive a power failure" {
  with_server(() => {
    expect send("before", "REFERENCE R2 -20.5") == "OK"
    expect send("before", "REFERENCE R1 1000") == "OK"

    power_loss()
    start([])
    expect send("after", "REFERENCES")
      == "OK 2\nreference R1 level=1000.00\nreference R2 level=-20.50"
  })
}

test "a malformed request is told why, and the connection stays open" {
  with_server(() => {
    expect send("a", "REFERENCE R1") == "ERR usage REFERENCE name level"
    expect send("a", "REFERENCE R/1 5") == "ERR bad name"
    for height in ["high", "1.234", "10000000.01"] {
      expect send("a", "REFERENCE R1 {height}") == "ERR bad height of R1"
    }

    expect send("a", "REFERENCES") == "OK 0"
  })
}

test "a line that isn't a command closes the connection, and the lines after it aren't run" {
  with_server(() => {
    reply = write_bytes("stranger", "HELLO\nREFERENCE R1 0\n", 1s)
    expect reply.bytes() == "ERR unknown command\n"
    expect reply.is_closed()
    expect send("a", "REFERENCES") == "OK 0"
  })
}

test "a shutdown doesn't wait for an idle client" {
  with_server(() => {
    expect send("a", "REFERENCES") == "OK 0"
    since = checkpoint()
    send_sigterm()
    expect since.exit_codes() == [0]
    expect checkpoint().at - since.at < 1000
  })
}
