// These tests run the real main on a simulated network, disk and clock.
import server/scenarios { checkpoint, close, power_loss, send_sigterm, start, write_bytes }

with scenarios

const instrument_token = "instrument-0123456789abcdef"
const engineer_token = "engineer-0123456789abcdef"

// Starts the server, and signs in the connections named "engineer" and "instrument".
fn with_server(scenario: fn()) {
  settings: List<Text> = [
    "--listen",
    "127.0.0.1:8090",
    "INSTRUMENT_TOKEN={instrument_token}",
    "ENGINEER_TOKEN={engineer_token}",
  ]
  scenarios.run(main, settings: settings.map(setting => setting[..]), () => {
    connect()
    scenario()
  })
}

fn connect() {
  for (role, token) in [("engineer", engineer_token), ("instrument", instrument_token)] {
    expect send(role, "AUTH {token}") == "OK {role}"
  }
}

fn reconnect() {
  for role in ["engineer", "instrument"] { close(role) }
  connect()
}

// Sends a request on the named connection, which stays open. Returns the reply, which is empty if
// there wasn't one.
fn send(connection: Str, request: Str) -> Text {
  write_bytes(connection, "{request}\n", 10s).bytes().utf8_lossy().trim_end()
}

test "references survive a power failure" {
  with_server(() => {
    expect send("engineer", "REFERENCE R2 -20.5") == "OK"
    expect send("engineer", "REFERENCE R1 1000") == "OK"

    power_loss()
    start([])
    reconnect()
    expect send("engineer", "REFERENCES")
      == "OK 2\nreference R1 level=1000.00 trusted settlement=-"
        + "\nreference R2 level=-20.50 trusted settlement=-"
  })
}

test "a malformed request is told why, and the connection stays open" {
  with_server(() => {
    expect send("engineer", "REFERENCE R1") == "ERR usage REFERENCE name level"
    expect send("engineer", "REFERENCE R/1 5") == "ERR bad name"
    for height in ["high", "1.234", "10000000.01"] {
      expect send("engineer", "REFERENCE R1 {height}") == "ERR bad height of R1"
    }

    expect send("engineer", "REFERENCES") == "OK 0"
  })
}

test "a line that isn't a command closes the connection, and the lines after it aren't run" {
  with_server(() => {
    reply = write_bytes("engineer", "HELLO\nREFERENCE R1 0\n", 1s)
    expect reply.bytes() == "ERR unknown command\n"
    expect reply.is_closed()

    reconnect()
    expect send("engineer", "REFERENCES") == "OK 0"
  })
}

test "a shutdown doesn't wait for an idle client" {
  with_server(() => {
    expect send("engineer", "REFERENCES") == "OK 0"
    since = checkpoint()
    send_sigterm()
    expect since.exit_codes() == [0]
    expect checkpoint().at - since.at < 1000
  })
}

test "without a token, nothing is run" {
  with_server(() => {
    first_line = each("REFERENCES", "AUTH", "AUTH ", "AUTH wrong", engineer_token)
    reply = write_bytes("stranger", "{first_line}\nREFERENCE R1 0\n", 1s)
    expect reply.bytes() == "ERR denied token\n"
    expect reply.is_closed()
    expect send("engineer", "REFERENCES") == "OK 0"
  })
}

test "each role is kept to its own commands" {
  with_server(() => {
    expect send("instrument", "REFERENCE R1 0") == "ERR denied instrument"
    expect send("instrument", "REFERENCES") == "ERR denied instrument"
    expect send("engineer", "ROUND 2020-01-01T00:00:00Z") == "ERR denied engineer"
    expect send("instrument", "ROUND 2020-01-01T00:00:00Z").starts_with("OK unusable")
    expect send("engineer", "REFERENCES") == "OK 0"
  })
}

test "the server doesn't start if both roles have the same token" {
  with_server(() => {
    send_sigterm()
    since = checkpoint()
    start(["INSTRUMENT_TOKEN={engineer_token}"])
    expect since.exit_codes() == [2]
  })
}
