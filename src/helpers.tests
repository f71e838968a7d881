// Lets tests speak the protocol to a Registry, with no server around it.
import ./protocol
import ./queries
import ./registry { Registry }

// Runs a line whose only flaw may be a bad edit, and returns its reply without the last newline.
pub fn run(edit registry: Registry, line: Str) -> Text {
  request = protocol.parse(line) catch e {
    :bad_edit(position) = e else panic("the test's line is malformed")
    return "ERR bad_edit {position}"
  }

  match request {
    :ask(query) => queries.reply(registry, query).trim_end()
    :propose(edits) => {
      revision = registry.propose(edits) catch reason { return "ERR {reason.words()}" }
      "OK {revision}"
    }
  }
}

// Returns a registry that has accepted the line, so its revision is 1.
pub fn registry_with(line: Str) -> Registry {
  var registry = Registry.new()
  expect run(edit registry, line) == "OK 1"
  registry
}

// Returns the reply to a line that must leave the registry as it was.
pub fn refusal_of(registry: Registry, line: Str) -> Text {
  var after = copy registry
  reply = run(edit after, line)
  expect after == registry
  reply
}

pub const two_feeders = "PROFILE winter; FEEDER mill winter=12.5; FEEDER farm winter=3"

// Two blocks that each shed 20 MW, give or take 2, and two spare feeders.
pub const grid = "PROFILE winter; PROFILE summer; BLOCK a 20 2; BLOCK b 20 2;"
  + "FEEDER mill winter=12 summer=10; FEEDER town winter=8 summer=10;"
  + "FEEDER port winter=11 summer=11; FEEDER mall winter=9 summer=9;"
  + "FEEDER farm winter=2 summer=-2; FEEDER pump winter=1 summer=2.001;"
  + "MOVE mill - a; MOVE town - a; MOVE port - b; MOVE mall - b"
