// The engine's state, and when and how it's saved.
import bytes { Bytes }
import server/state_machine
import ./plan { Part, Plan }
import ./refusal { Refusal }
import ./registry { Proposal, Registry, Revision }
import ./replay

pub type State {
  pub readonly registry: Registry = Registry.new(),
  // The work of every proposal that has been run since a snapshot was loaded.
  work: Duration = 0s,
  // The rows that have been loaded so far, which needn't be within tolerance until the last.
  draft: Plan = Plan.new(),
}

pub fn State.new() -> State { State {} }

// ## When a snapshot is due

// A start has 10 s to load a snapshot, and to redo this much work and one more proposal. The
// slowest proposal takes 5 s.
const max_unsaved_work = 2s

// Why a proposal wasn't accepted. After `snapshot_due`, it hasn't been run or logged.
pub type Denial = refused(Refusal) | snapshot_due(work: Duration)

pub fn State.check_unsaved_work(self, proposal: Proposal) fails Denial {
  // It's negative if the engine has loaded the snapshot again, as it does when the disk is full.
  unsaved = @work - proposal.saved_work
  if unsaved < 0s or unsaved >= max_unsaved_work { fail Denial.snapshot_due(@work) }
}

pub fn State.propose(edit self, proposal: Proposal) -> Revision fails Denial {
  @work += replay.work(@registry.plan, proposal.edits)
  @registry.propose(proposal) catch reason { fail Denial.refused(reason) }
}

// ## Rows
// To save a full registry whole would take several times its own memory.

pub type Row = part(Part) | end(Revision)

pub Row is Bytes { is_saved = true }

pub State is state_machine.InRows {
  Row = Row

  fn each_row(self, save: fn(take Row)) {
    @registry.plan.each_part(part => save(:part(part)))
    save(:end(@registry.revision))
  }

  // The engine has already refused a snapshot whose files are damaged, so only a bug makes this
  // panic.
  fn restore(edit self, row: Row) {
    match row {
      :part(part) => if not @draft.add_part(part) { panic("a snapshot's rows don't make a plan") }
      :end(revision) => {
        loaded = Registry.of(replace(edit @draft, Plan.new()), revision)
        @registry = loaded else panic("a snapshot's plan isn't within tolerance")
      }
    }
  }

  // Earlier builds saved the Registry whole.
  fn restore_whole(edit self, saved: [u8]) -> Bool {
    @registry = bytes.try_decode<Registry>(saved) else return false
    true
  }
}
