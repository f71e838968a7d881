// The engine runs requests one at a time, and answers each only once all that it changed or saw is
// on disk.
import error
import semaphore
import tasks
import server/state_machine
import ./queries { Answer, Question }
import ./refusal { Refusal }
import ./registry { Proposal, Registry, Revision }
import ./replay
import ./snapshot

pub shared port Engine = state_machine.Machine<State, Proposal, Question, Revision, Denial, Answer>

pub type State {
  pub readonly registry: Registry = Registry.new(),
  // The work of every proposal that has been run since a snapshot was loaded.
  work: Duration = 0s,
  // It's empty except while a snapshot is read, since the engine hands its rows to the State.
  loader: snapshot.Loader = snapshot.Loader.new(),
}

pub fn State.new() -> State { State {} }

pub State is state_machine.InRows {
  Row = snapshot.Row

  fn each_row(self, save: fn(take snapshot.Row)) { snapshot.each_row(@registry, save) }

  fn restore(edit self, row: snapshot.Row) {
    if @loader.add(row) is some(loaded) { @registry = loaded }
  }

  fn restore_whole(edit self, saved: [u8]) -> Bool {
    @registry = snapshot.read_whole(saved) else return false
    true
  }
}

// ## When a snapshot is due

// A start has 10 s to load a snapshot, and to redo this much work and one more proposal. The
// slowest proposal takes 5 s.
const max_unsaved_work = 2s

// Why a proposal wasn't accepted. After `snapshot_due`, it hasn't been run or logged.
pub type Denial = refused(Refusal) | snapshot_due(work: Duration)

pub fn State.check_unsaved_work(self, proposal: Proposal) fails Denial {
  // It's negative if the engine has loaded the snapshot again, as it does when the disk is full.
  unsaved = @work - proposal.saved_work
  if unsaved < 0s or unsaved >= max_unsaved_work { fail Denial.snapshot_due(@work) }
}

pub fn State.propose(edit self, proposal: Proposal) -> Revision fails Denial {
  @work += replay.work(@registry.plan, proposal.edits)
  @registry.propose(proposal) catch reason { fail Denial.refused(reason) }
}

// Planners who need the same snapshot wait in line for it, and only the first takes it.
pub shared port SnapshotLine = semaphore.Semaphore

pub shared port SavedWork = Mark { get, set }

// What `State.work` was when a snapshot was last waited for.
pub data Mark { work: Duration = 0s }

pub fn Mark.get(self) -> Duration { @work }
pub fn Mark.set(edit self, work: Duration) { @work = work }

// This is as long as the engine gives its own last snapshot.
const snapshot_timeout = 20s

// The engine's own snapshots are written between proposals, so they fall behind while many are
// waiting. A restart only stays short if the proposals wait for a snapshot instead.
pub fn propose(take proposal: Proposal) -> Revision {
  loop {
    proposal.saved_work = SavedWork.get()
    return state_machine.execute(Engine, copy proposal) catch Denial(denial) {
      match denial {
        :refused(reason) => fail reason
        :snapshot_due(work) => wait_for_snapshot(work)
      }

      continue
    }
  }
}

fn wait_for_snapshot(work: Duration) {
  semaphore.with_permit(SnapshotLine, () => {
    if SavedWork.get() == work { return }

    // If there's no room on the disk for a snapshot, the log may still have room for proposals.
    _ = save()
    SavedWork.set(work)
  }) catch _ {
    fail error.unavailable("the server is stopping")
  }
}

// The engine takes a last snapshot too, but only writes a log line if that fails.
pub fn save_before_stopping() {
  if not save() {
    fail error.other(
      "couldn't save the state, so start and stop this build again before an upgrade"
    )
  }
}

// Returns whether a snapshot has replaced all that was logged.
fn save() -> Bool {
  tasks.limit_waits(snapshot_timeout, () => state_machine.snapshot_now(Engine))
}
