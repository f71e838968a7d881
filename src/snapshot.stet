// The form in which a registry is saved, and how it's read back.
//
// A snapshot is a series of small rows, since to save a full registry whole would take several
// times its own memory. It has a row for each profile, block and feeder, and then one that ends it.
import bytes { Bytes }
import ./figures { Figures }
import ./plan { Feeder, Plan }
import ./registry { Registry, Revision }
import ./values { Name }

pub type Row = part(Part) | end(Revision)

pub type Part =
  | profile(Name)
  | block(name: Name, figures: Figures, overrides: Map<Name, Figures>)
  | feeder(name: Name, feeder: Feeder)

pub Row is Bytes { is_saved = true }

// Blocks and feeders keep their order, which decides the one that a refusal names.
pub fn each_row(registry: Registry, save: fn(take Row)) {
  plan = registry.plan
  for name in plan.profiles { save(:part(:profile(name))) }
  for name, figures in plan.blocks {
    save(:part(:block(name, figures, plan.overrides.get(name) else Map())))
  }

  for name, feeder in plan.feeders { save(:part(:feeder(name, feeder))) }
  save(:end(registry.revision))
}

// ## Loading

// The parts that have been read so far, which needn't keep any rule until the last.
pub type Loader {
  profiles: List<Name> = [],
  feeders: Map<Name, Feeder> = Map(),
  blocks: Map<Name, Figures> = Map(),
  overrides: Map<Name, Map<Name, Figures>> = Map(),
}

pub fn Loader.new() -> Loader { Loader {} }

// Returns the registry once its last row has come, and is then empty again. The engine has already
// refused a snapshot whose files are damaged, so only a bug makes this panic.
pub fn Loader.add(edit self, row: Row) -> Registry? {
  match row {
    :part(:profile(name)) => @profiles.push(name)
    :part(:block(name, figures, overrides)) => {
      if @blocks.has(name) { panic("a snapshot has a block twice") }
      @blocks[name] = figures
      if not overrides.is_empty() { @overrides[name] = overrides }
    }
    :part(:feeder(name, feeder)) => {
      if @feeders.has(name) { panic("a snapshot has a feeder twice") }
      @feeders[name] = feeder
    }
    :end(revision) => return replace(edit self, Loader.new()).finish(revision)
  }

  none
}

fn Loader.finish(take self, revision: Revision) -> Registry {
  Loader { profiles, feeders, blocks, overrides } = take self
  plan = Plan.of(profiles, feeders, blocks, overrides) else panic("a snapshot's rows aren't a plan")
  Registry.of(plan, revision) else panic("a snapshot's plan isn't within tolerance")
}

// Reads a snapshot from before there were rows, when the Registry was saved whole.
pub fn read_whole(saved: [u8]) -> Registry? { bytes.try_decode<Registry>(saved) }
