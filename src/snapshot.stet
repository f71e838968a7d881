// Saves the registry as many small rows. A snapshot of a full one that's written and checked whole
// takes several times the registry's own memory.
import bytes { Bytes }
import server/state_machine
import ./plan { Part, Plan }
import ./registry { Registry, Revision }

// What the engine holds.
pub type State {
  pub registry: Registry = Registry.new(),
  // The rows that have been loaded so far, which needn't be within tolerance until the last.
  draft: Plan = Plan.new(),
}

pub type Row = part(Part) | end(Revision)

pub Row is Bytes { is_saved = true }

pub fn State.new() -> State { State {} }

pub State is state_machine.InRows {
  Row = Row

  fn each_row(self, save: fn(take Row)) {
    @registry.plan.each_part(part => save(:part(part)))
    save(:end(@registry.revision))
  }

  // The engine has already refused a snapshot whose files are damaged, so only a bug makes this
  // panic.
  fn restore(edit self, row: Row) {
    match row {
      :part(part) => if not @draft.add_part(part) { panic("a snapshot's rows don't make a plan") }
      :end(revision) => {
        loaded = Registry.of(replace(edit @draft, Plan.new()), revision)
        @registry = loaded else panic("a snapshot's plan isn't within tolerance")
      }
    }
  }

  // Earlier builds saved the Registry whole.
  fn restore_whole(edit self, saved: [u8]) -> Bool {
    @registry = bytes.try_decode<Registry>(saved) else return false
    true
  }
}
