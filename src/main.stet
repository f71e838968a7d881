// registry --listen HOST:PORT --data FOLDER
//
// Holds the authoritative map of feeders to load-shedding blocks. README.md has the protocol.
must only panic explicitly

import cli
import net
import semaphore
import system
import tasks
import server/listener
import server/state_machine
import ./engine { Engine, State }
import ./pacing { SavedWork, SnapshotQueue }
import ./queries
import ./talk

data Options is cli.Cli {
  listen: net.Address,  // where planners connect
  data: cli.File,       // the folder that holds the registry
}

// The exit codes, which README.md lists too:
//   0    It stopped, and saved its state.
//   1    Any failure that isn't below, such as a port that's in use or a stop that can't save.
//   2    A bad option, a log that another build left, or no data with DATA_THERE=1.
//   3    Another process is using the data.
//   4    The data is damaged.
//   101  A panic, as when a snapshot's checksums are right but it breaks a rule.
//   102  It ran out of memory.
fn main() {
  system.private_file_modes()  // so that this machine's other users can't read what it saves
  options = cli.read<Options>("registry")
  serve(options.listen, options.data.path())
}

fn serve(address: net.Address, folder: Path) {
  with Engine = state_machine.new(),
      SnapshotQueue = semaphore.Semaphore.new(1),
      SavedWork = pacing.MeterReading {} {
    state_machine.run(
      Engine,
      folder,
      State.new,
      execute: (edit state, command) => state.execute(command),
      precheck: (state, command) => state.meter.check(command),
      look_up: (state, lookup) => queries.look_up(state.registry, lookup),
      serve: () => {
        listen(address)
        engine.save_before_stopping()
      },
    )
  }
}

fn listen(address: net.Address) {
  has_listened = listener.serve(
    address.host,
    address.port,
    talk.options,
    port => Console.line("listening on {address.line_with_port(port)}"),
    connection => talk.handle_connection(edit connection),
    talk.send_goodbye,
  )
  if not has_listened { tasks.quit(1) }
}
