// registry --listen HOST:PORT --data FOLDER
//
// Holds the authoritative map of feeders to load-shedding blocks. README.md has the protocol.
must only panic explicitly

import cli
import net
import semaphore
import system
import tasks
import server/listener
import server/state_machine
import ./engine { Engine, State }
import ./pacing { SavedWork, SnapshotQueue }
import ./queries
import ./talk

data Options is cli.Cli {
  listen: net.Address,  // where planners connect
  data: cli.File,       // the folder that holds the registry
}

// The exit code is 2 for a bad option, 3 if the data is in use, 4 if it's damaged, and 1 for any
// other failure, such as a stop that can't save.
fn main() {
  system.private_file_modes()  // so that this machine's other users can't read what it saves
  options = cli.read<Options>("registry")
  serve(options.listen, options.data.path())
}

fn serve(address: net.Address, folder: Path) {
  with Engine = state_machine.new(),
      SnapshotQueue = semaphore.Semaphore.new(1),
      SavedWork = pacing.MeterReading {} {
    state_machine.run(
      Engine,
      folder,
      State.new,
      execute: (edit state, command) => state.execute(command),
      precheck: (state, command) => state.meter.check(command),
      look_up: (state, lookup) => queries.look_up(state.registry, lookup),
      serve: () => {
        listen(address)
        engine.save_before_stopping()
      },
    )
  }
}

fn listen(address: net.Address) {
  has_listened = listener.serve(
    address.host,
    address.port,
    talk.options,
    port => Console.line("listening on {address.line_with_port(port)}"),
    connection => talk.handle_connection(edit connection),
    talk.send_goodbye,
  )
  if not has_listened { tasks.quit(1) }
}
