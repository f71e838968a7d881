// The engine runs requests one at a time, and answers each only once all that it changed or saw is
// on disk.
import error
import semaphore
import tasks
import server/state_machine
import ./queries { Answer, Question }
import ./registry { Proposal, Revision }
import ./snapshot { Denial, State }

pub shared port Engine = state_machine.Machine<State, Proposal, Question, Revision, Denial, Answer>

// Planners who need the same snapshot wait in line for it, and only the first takes it.
pub shared port SnapshotLine = semaphore.Semaphore

pub shared port SavedWork = Mark { get, set }

// What `State.work` was when a snapshot was last waited for.
pub data Mark { work: Duration = 0s }

pub fn Mark.get(self) -> Duration { @work }
pub fn Mark.set(edit self, work: Duration) { @work = work }

// This is as long as the engine gives its own last snapshot.
const snapshot_timeout = 20s

// The engine's own snapshots are written between proposals, so they fall behind while many are
// waiting. A restart only stays short if the proposals wait for a snapshot instead.
pub fn propose(take proposal: Proposal) -> Revision {
  loop {
    proposal.saved_work = SavedWork.get()
    return state_machine.execute(Engine, copy proposal) catch Denial(denial) {
      match denial {
        :refused(reason) => fail reason
        :snapshot_due(work) => wait_for_snapshot(work)
      }

      continue
    }
  }
}

fn wait_for_snapshot(work: Duration) {
  semaphore.with_permit(SnapshotLine, () => {
    if SavedWork.get() == work { return }

    // If there's no room on the disk for a snapshot, the log may still have room for proposals.
    _ = save()
    SavedWork.set(work)
  }) catch _ {
    fail error.unavailable("the server is stopping")
  }
}

// The engine takes a last snapshot too, but only writes a log line if that fails.
pub fn save_before_stopping() {
  if not save() {
    fail error.other(
      "couldn't save the state, so start and stop this build again before an upgrade"
    )
  }
}

// Returns whether a snapshot has replaced all that was logged.
fn save() -> Bool {
  tasks.limit_waits(snapshot_timeout, () => state_machine.snapshot_now(Engine))
}
