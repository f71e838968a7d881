// Handles one planner's connection. The engine runs requests one at a time, and answers each only
// once all that it changed or saw is on disk.
import error
import net
import tasks
import server/listener
import server/state_machine
import ./protocol { BadLine, max_line_size }
import ./queries { Query }
import ./refusal { Refusal }
import ./registry { Proposal, Registry, Revision }

pub shared port Engine = state_machine.Machine<Registry, Proposal, Query, Revision, Refusal, Text>

// Parsing a line takes up to this many bytes of memory for each byte in it.
const parsing_overhead = 48

// Building the longest answer, which lists every feeder, takes up to this much memory.
const answer_memory = 12 << 20

pub const options: listener.Options = listener.Options {
  idle_timeout: 1h,  // Planners think between requests.
  request_read_timeout: 5m,
  shutdown_timeout: 4s,
  files_per_connection: 0,
  limits: tasks.Limits { cpu: :per_slice(10s), memory: parsing_overhead * max_line_size },
}

pub fn handle_connection(edit connection: listener.Connection) {
  loop {
    connection.mark_idle()  // A shutdown doesn't wait for a connection that is between requests.
    line = connection.read_line(max_line_size)
    if line.trim().is_empty() { continue }

    connection.reserve_memory(parsing_overhead * line.size + answer_memory)
    reply = respond(line) catch e {
      match e {
        // The client may be speaking another protocol, so its later lines mustn't be run.
        BadLine(:not_a_command) => return connection.send("ERR not_a_command\n")
        BadLine(:bad_edit(position)) => "ERR bad_edit {position}\n"
        BadLine(:too_many_edits) => "ERR too_many edit\n"
        BadLine(:bad_query) => "ERR bad_query\n"
        Refusal(reason) => "ERR {reason.words()}\n"
        error.Error(failure) => {
          Log.line("can't run a request: {failure}")
          if failure.had_no_effect() { "ERR unavailable\n" } else { "ERR outcome_unknown\n" }
        }
      }
    }

    connection.send(reply)
    connection.flush()  // Otherwise this reply could wait for the next request to reach the disk.
  }
}

fn respond(line: [u8]) -> Text {
  match protocol.parse(line) {
    :propose(proposal) => "OK {state_machine.execute(Engine, proposal)}\n"
    :ask(query) => state_machine.look_up(Engine, query)
  }
}

// The listener calls this whenever a connection ends, unless handle_connection returned normally.
pub fn send_goodbye(socket: net.Conn, reason: listener.EndReason) {
  match reason {
    :full => _ = Net.write(socket, "ERR busy\n")
    :too_long => _ = Net.write(socket, "ERR too_long\n")
    :draining | :idle | :stopped(_) | :closed | :aborted => {}
  }
}
