// Handles one planner's connection.
import error
import net
import tasks
import server/listener
import server/state_machine
import ./engine { Engine }
import ./pacing
import ./protocol { BadLine, max_line_size }
import ./queries { Query, Lookup }
import ./refusal { Refusal }

// Parsing a line takes up to this many bytes of memory for each byte in it.
const parsing_overhead = 48

// A reply takes up to this many bytes of memory for each byte in it, until it has been sent.
const reply_overhead = 3

// A reply of up to this size is too small to need any memory reserved.
const short_reply_size = 16 << 10

pub const options: listener.Options = listener.Options {
  idle_timeout: 1h,  // Planners think between requests.
  request_read_timeout: 5m,
  shutdown_timeout: 4s,
  files_per_connection: 0,
  limits: tasks.Limits { cpu: :per_slice(10s), memory: parsing_overhead * max_line_size },
}

pub fn handle_connection(edit connection: listener.Connection) {
  loop {
    connection.mark_idle()  // A shutdown doesn't wait for a connection that is between requests.
    line = connection.read_line(max_line_size) catch :closed {
      return refuse_leftover(edit connection)
    }

    if line.trim().is_empty() { continue }

    connection.reserve_memory(parsing_overhead * line.size)
    reply = respond(edit connection, line) catch e {
      match e {
        listener.EndReason(reason) => fail reason
        // The client may be speaking another protocol, so its later lines mustn't be run.
        BadLine(:not_a_command) => return connection.send("ERR not_a_command\n")
        BadLine(:bad_edit(position)) => "ERR bad_edit {position}\n"
        BadLine(:too_many_edits) => "ERR too_many edit\n"
        BadLine(:bad_query) => "ERR bad_query\n"
        Refusal(reason) => "ERR {reason.words()}\n"
        error.Error(failure) => {
          Log.line("can't run a request: {failure}")
          if failure.had_no_effect() { "ERR unavailable\n" } else { "ERR outcome_unknown\n" }
        }
      }
    }

    connection.send(reply)
    connection.flush()  // Otherwise this reply could wait for the next request to reach the disk.
  }
}

// A last line with no ending may have been cut short, so it isn't run.
fn refuse_leftover(edit connection: listener.Connection) {
  if connection.buffered().trim().is_empty() { fail listener.EndReason.closed }

  _ = connection.read_some(1)  // This fails if what's left is a browser's request.
  connection.send("ERR no_line_ending\n")
}

fn respond(edit connection: listener.Connection, line: [u8]) -> Text {
  match protocol.parse(line) {
    :propose(edits) => "OK {pacing.propose(edits)}\n"
    :ask(query) => ask(edit connection, query)
  }
}

// Only the engine knows how long a reply is, so a long one is asked for again once there's memory
// for it. Reserving for the longest every time would turn planners away with memory to spare.
fn ask(edit connection: listener.Connection, query: Query) -> Text {
  var room = short_reply_size
  loop {
    match state_machine.look_up(Engine, Lookup { query, room }) {
      :reply(text) => return text
      :needs_room(size) => {
        room = size + size / 4  // The map may grow meanwhile.
        connection.reserve_memory(reply_overhead * room)
      }
    }
  }
}

// The listener calls this whenever a connection ends, unless handle_connection returned normally.
pub fn send_goodbye(socket: net.Conn, reason: listener.EndReason) {
  match reason {
    :full => _ = Net.write(socket, "ERR busy\n")
    :too_long => _ = Net.write(socket, "ERR too_long\n")
    :draining | :idle | :stopped(_) | :closed | :aborted => {}
  }
}
