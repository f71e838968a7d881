// The engine runs requests one at a time, and answers each only once all that it changed or saw is
// on disk.
import error
import tasks
import server/state_machine
import ./pacing { Command, Denial }
import ./queries { LookupResult, Lookup }
import ./registry { Registry, Revision }
import ./snapshot

pub shared port Engine =
  state_machine.Machine<State, Command, Lookup, Revision, Denial, LookupResult>

pub type State {
  pub readonly registry: Registry = Registry.new(),
  pub readonly meter: pacing.Meter = pacing.Meter.new(),
  // It's empty except while a snapshot is read, since the engine hands its rows to the State.
  loader: snapshot.Loader = snapshot.Loader.new(),
}

pub fn State.new() -> State { State {} }

pub fn State.execute(edit self, command: Command) -> Revision fails Denial {
  @meter.add(@registry.plan, command.edits)  // A refused proposal is logged and run again too.
  @registry.propose(command.edits) catch reason { fail Denial.refused(reason) }
}

// ## Snapshots
// snapshot.stet has their form, and pacing.stet says when a proposal has to wait for one.

pub State is state_machine.InRows {
  Row = snapshot.Row

  fn each_row(self, save: fn(take snapshot.Row)) { snapshot.each_row(@registry, save) }

  fn restore(edit self, row: snapshot.Row) {
    if @loader.add(row) is some(loaded) { @registry = loaded }
  }

  fn restore_whole(edit self, saved: [u8]) -> Bool {
    @registry = snapshot.read_whole(saved) else return false
    true
  }
}

// This is as long as the engine gives its own last snapshot.
const snapshot_timeout = 20s

// The engine takes a last snapshot too, but only writes a log line if that fails.
pub fn save_before_stopping() {
  if not save() {
    fail error.other(
      "couldn't save the state, so start and stop this build again before an upgrade"
    )
  }
}

// Returns whether a snapshot has replaced all that was logged.
pub fn save() -> Bool {
  tasks.limit_waits(snapshot_timeout, () => state_machine.snapshot_now(Engine))
}
