// Lets tests run the real main on a simulated network, disk and clock, and talk to it.
import server/scenarios { write_bytes }
import ./main

pub fn with_server(scenario: fn()) {
  scenarios.run(main.main, settings: ["--listen", "127.0.0.1:8090", "--data", "data"], scenario)
}

// Sends a line on the named connection, which stays open. Returns the reply, which is empty if
// there wasn't one.
pub fn send(connection: Str, line: Str) -> Text {
  write_bytes(connection, "{line}\n", 10s).bytes().utf8_lossy().trim_end()
}

pub fn expect_reply(planner: Str, line: Str, reply: [Str]) {
  expect send(planner, line) == reply.join("\n")
}
