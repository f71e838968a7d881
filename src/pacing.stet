// Keeps a restart short, by making proposals wait for a snapshot once the log holds 2 s of work.
//
// A start after a kill runs every logged proposal again, and the time that takes is their *work*.
// The engine's own snapshots are written between proposals, so they fall behind while many are
// waiting. So:
// 1. The engine's state has a Meter, which adds up the work of each proposal that it runs.
// 2. SavedWork holds what the meter read when a snapshot was last waited for. The difference
//    between the two is the work that's only in the log.
// 3. If that's too much, the engine turns a proposal back before it's logged. Its planner waits for
//    a snapshot, moves SavedWork up to the meter, and sends it again. Questions never wait.
//
// The engine's rules can't use a port, and its state isn't told when a snapshot has reached the
// disk. That's why SavedWork is kept outside it, and each Command carries the figure in.
import bytes { Bytes }
import error
import semaphore
import server/state_machine
import ./engine { Engine }
import ./plan { Edit, Plan }
import ./refusal { Refusal }
import ./registry { Revision }

// A start has 10 s to load a snapshot, and to redo this much work and one more proposal. The
// slowest proposal takes 5 s.
const max_unsaved_work = 2s

// A proposal's edits, as they're sent to the engine and logged.
pub data Command { edits: List<Edit>, saved_work: Duration = 0s }

pub Command is Bytes {
  is_saved = true
  skip saved_work  // Only `Meter.check` reads it, which is before a command is logged.
}

// Why a command wasn't accepted. After `snapshot_due`, it hasn't been run or logged.
pub type Denial = refused(Refusal) | snapshot_due(work: Duration)

// ## Inside the engine

// The work of every proposal that has been run since a snapshot was loaded.
pub type Meter { work: Duration = 0s }

pub fn Meter.new() -> Meter { Meter {} }

pub fn Meter.add(edit self, plan: Plan, edits: [Edit]) { @work += work_of(plan, edits) }

pub fn Meter.check(self, command: Command) fails Denial {
  // It's negative if the engine has loaded the snapshot again, as it does when the disk is full.
  unsaved = @work - command.saved_work
  if unsaved < 0s or unsaved >= max_unsaved_work { fail Denial.snapshot_due(@work) }
}

// ## In a planner's task

pub shared port SavedWork = MeterReading { get, set }

pub data MeterReading { work: Duration = 0s }

pub fn MeterReading.get(self) -> Duration { @work }
pub fn MeterReading.set(edit self, work: Duration) { @work = work }

// Planners who need the same snapshot queue for it, and only the first takes it.
pub shared port SnapshotQueue = semaphore.Semaphore

// Sends a proposal to the engine, after waiting for a snapshot if one is due.
pub fn propose(take edits: List<Edit>) -> Revision {
  var command = Command { edits }
  loop {
    command.saved_work = SavedWork.get()
    return state_machine.execute(Engine, copy command) catch Denial(denial) {
      match denial {
        :refused(reason) => fail reason
        :snapshot_due(work) => wait_for_snapshot(work)
      }

      continue
    }
  }
}

fn wait_for_snapshot(work: Duration) {
  semaphore.with_permit(SnapshotQueue, () => {
    if SavedWork.get() == work { return }

    // If there's no room on the disk for a snapshot, the log may still have room for proposals.
    _ = engine.save()
    SavedWork.set(work)
  }) catch _ {
    fail error.unavailable("the server is stopping")
  }
}

// ## Estimating work
// The engine's rules can't read a clock, so these figures were measured. slow/replay_time.py shows
// if one is far too low.

fn work_of(plan: Plan, edits: [Edit]) -> Duration {
  // Every proposal copies and checks the whole plan.
  var total = 1us * plan.feeders.size / 5 + 1us * plan.feeders.size * plan.profiles.size / 150
  for _, by_profile in plan.overrides { total += 1us * by_profile.size / 4 }

  for step in edits { total += edit_work(step) }
  total
}

// These are for a full registry, since the edits before this one may have filled it.
fn edit_work(step: Edit) -> Duration {
  match step {
    :add_profile(_, loads) | :add_feeder(_, loads) => 2us + 1us * loads.size
    :remove_profile(_) => 10ms
    :remove_block(_) => 250us
    :set_load(_, _, _) | :set_override(_, _, _) | :remove_override(_, _) | :merge(_) => 5us
    :set_block(_, _) | :move(_, _, _) | :protect(_) | :unprotect(_) | :remove_feeder(_) => 2us
  }
}
