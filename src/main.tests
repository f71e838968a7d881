// These tests run the real main on a simulated network, disk and clock.
import server/scenarios { checkpoint, close, power_loss, send_sigterm, start, write_bytes }

with scenarios

fn with_server(scenario: fn()) {
  scenarios.run(main, settings: ["--listen", "127.0.0.1:8090", "--data", "data"], scenario)
}

// Sends a line on the named connection, which stays open. Returns the reply, which is empty if
// there wasn't one.
fn send(connection: Str, line: Str) -> Text {
  write_bytes(connection, "{line}\n", 10s).bytes().utf8_lossy().trim_end()
}

test "planners share one registry, which survives a power failure" {
  with_server(() => {
    expect send("ann", "PROFILE winter; PROFILE summer") == "OK 1"
    expect send("bo", "PROFILE spring; PROFILE winter") == "ERR exists profile winter"

    power_loss()
    start([])
    expect send("cy", "LIST PROFILES") == "OK 1 2\nwinter\nsummer"
  })
}

test "each line gets its reply in order, and a blank one gets none" {
  with_server(() => {
    expect send("ann", "PROFILE a\r\n\n \nPROFILE b;\nLIST THINGS\nLIST PROFILES")
      == "OK 1\nERR bad_edit 2\nERR bad_query\nOK 1 1\na"
  })
}

test "a line that isn't a command closes the connection, and the lines after it aren't run" {
  with_server(() => {
    reply = write_bytes("stranger", "HELLO\nPROFILE a\n", 1s)
    expect reply.bytes() == "ERR not_a_command\n"
    expect reply.is_closed()
    expect send("ann", "LIST PROFILES") == "OK 0 0"
  })
}

test "a proposal that's cut off before the end of its line isn't run" {
  with_server(() => {
    expect write_bytes("ann", "PROFILE a; PROFILE b", 1s).bytes() == ""
    close("ann")
    expect send("bo", "LIST PROFILES") == "OK 0 0"
  })
}

test "a shutdown doesn't wait for an idle planner" {
  with_server(() => {
    expect send("ann", "PROFILE a") == "OK 1"
    since = checkpoint()
    send_sigterm()
    expect since.exit_codes() == [0]
    elapsed_ms = checkpoint().at - since.at
    expect elapsed_ms < 1000
  })
}
