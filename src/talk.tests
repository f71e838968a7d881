// How lines are read and answered, and when the server ends a connection and what it says then.
import tasks
import server/scenarios { checkpoint, close, wait, write_bytes, write_bytes_until }
import ./scenes { send, with_server }

with scenarios

// ## Lines and replies

test "each line gets its reply in order, and a blank one gets none" {
  with_server(() => {
    expect send("ann", "PROFILE a\r\n\n \nPROFILE b;\nLIST THINGS\nLIST PROFILES")
      == "OK 1\nERR bad_edit 2\nERR bad_query\nOK 1 1\na"
  })
}

test "a line that isn't a command closes the connection, and the lines after it aren't run" {
  with_server(() => {
    reply = write_bytes("stranger", "HELLO\nPROFILE a\n", 1s)
    expect reply.bytes() == "ERR not_a_command\n"
    expect reply.is_closed()
    expect send("ann", "LIST PROFILES") == "OK 0 0"
  })
}

test "a proposal that's cut off before the end of its line isn't run" {
  with_server(() => {
    expect write_bytes("ann", "PROFILE a; PROFILE b", 1s).bytes() == ""
    close("ann")
    expect send("bo", "LIST PROFILES") == "OK 0 0"
  })
}

test "a long reply shows one whole map, even if the map grows while it's being asked for" {
  feeders = List.filled_by(340, index => "{"f".repeat(60)}{index.zero_pad(3)}")
  edits = feeders.map(name => "FEEDER {name}; MOVE {name} - a")
  lines = feeders.map(name => "feeder {name}")
  with_server(() => {
    expect send("ann", "BLOCK a 0 0; {edits[..240].join(";")}") == "OK 1"
    (shown, verdict) = simulate(
      only: [],
      () => tasks.all(() => send("ann", "SHOW BLOCK a"), () => send("bo", edits[240..].join(";"))),
    )

    expect verdict == "OK 2"
    expect shown == "OK 1 241\ntarget 0 tolerance 0\n{lines[..240].join("\n")}"
      or shown == "OK 2 341\ntarget 0 tolerance 0\n{lines.join("\n")}"
  })
}

// ## Slow and silent planners

// Sends nothing, so it doesn't keep the connection alive.
fn is_closed(connection: Str) -> Bool {
  reply = write_bytes(connection, "", 100ms)
  expect reply.bytes() == ""
  reply.is_closed()
}

test "a connection is closed after an hour of silence, and no sooner" {
  with_server(() => {
    if each(true, false) {
      expect send("ann", "PROFILE a") == "OK 1"
    } else {
      expect not is_closed("ann")  // She connects, and never says anything.
    }

    wait(59m + 50s, jumps: 10)
    expect not is_closed("ann")
    wait(20s)
    expect is_closed("ann")
  })
}

test "each request starts the hour again" {
  with_server(() => {
    expect send("ann", "PROFILE a") == "OK 1"
    wait(40m, jumps: 10)
    expect send("ann", "PROFILE b") == "OK 2"
    wait(59m, jumps: 10)
    expect not is_closed("ann")
    wait(2m)
    expect is_closed("ann")
  })
}

// Sends the start of a line, and then a space each minute, until ten seconds of its five minutes
// are left.
fn trickle(connection: Str, start_of_line: Str) {
  expect write_bytes(connection, start_of_line, 50s).bytes() == ""
  for _ in 0..4 {
    reply = write_bytes(connection, " ", 1m)
    expect reply.bytes() == "" and not reply.is_closed()
  }
}

test "a line has five minutes from its first byte, however long the planner thought before it" {
  with_server(() => {
    expect send("ann", "PROFILE a") == "OK 1"
    wait(58m, jumps: 10)
    trickle("ann", "PROFILE b")
    expect send("ann", "") == "OK 2"
  })
}

test "a line that takes over five minutes closes the connection, and isn't run" {
  with_server(() => {
    trickle("ann", "PROFILE a")
    wait(20s)
    expect is_closed("ann")
    expect send("bo", "LIST PROFILES") == "OK 0 0"
  })
}

test "a line that arrives behind another has five minutes too" {
  with_server(() => {
    expect write_bytes("ann", "PROFILE a\nPROFILE b", 1s).bytes() == "OK 1\n"
    wait(4m + 50s)
    expect not is_closed("ann")
    wait(20s)
    expect is_closed("ann")
    expect send("bo", "LIST PROFILES") == "OK 1 1\na"
  })
}

test "a planner who stops reading holds nobody up, and is dropped after a minute" {
  with_server(() => {
    names = List.filled_by(1000, index => "FEEDER {"f".repeat(60)}{index}")
    expect send("ann", names.join(";")) == "OK 1"

    // These answers are more than the connection holds, so the last line waits behind them.
    _ = write_bytes_until("ann", "LIST FEEDERS\n".repeat(10) + "PROFILE late\n", 0s, _ => true)
    since = checkpoint()
    expect send("bo", "REMOVE FEEDER {"f".repeat(60)}0") == "OK 2"
    elapsed_ms = checkpoint().at - since.at
    expect elapsed_ms < 1000

    wait(70s)
    expect write_bytes("ann", "", 1s).is_closed()
    expect send("bo", "LIST PROFILES") == "OK 2 0"
  })
}

// ## Browsers

// There's no sign-in, so this is all that stops a web page that a planner visits.
test "what a browser posts to the port isn't run" {
  with_server(() => {
    request_line = each("POST / HTTP/1.1", "SHOW BLOCK HTTP/1.1")
    reply = write_bytes("browser", "{request_line}\r\nHost: x\r\n\r\nPROFILE a\n", 1s)
    expect reply.bytes() == "" and reply.is_closed()
    expect send("ann", "LIST PROFILES") == "OK 0 0"
  })
}

test "a first line that looks like a browser's is answered if a blank line comes before it" {
  with_server(() => {
    expect send("ann", "PROFILE w; BLOCK HTTP/1.1 0 10%") == "OK 1"
    expect send("bo", "\nSHOW BLOCK HTTP/1.1") == "OK 1 2\ntarget 0 tolerance 10%\nsheds w 0"
    expect send("cy", "SHOW BLOCK HTTP/1.1") == ""
  })
}
