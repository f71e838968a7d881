// A shedding plan, and the edits that planners can make to it.
//
// The claims of `Plan.after` and `Plan.apply` are the rule: the code does just what meaning.stet
// says. Some of the longer edits below repeat those of `Plan.apply` for their own case, which only
// splits up its proof. safeguards.stet has what follows for protection and overrides.
import bytes { Bytes }
import ./figures { Figures }
import ./meaning { can_make, is_cause, is_effect, is_stopped_by, leads_to, override_of }
import ./refusal { Refusal }
import ./shedding { kilowatts_demanded }
import ./values { Load, Name, Place }

// Quotas, which bound the server's memory and the time that one proposal takes.
pub const max_blocks = 500
pub const max_feeders = 20_000
pub const max_profiles = 300

// `loads` is in the order of the plan's profiles.
pub data Feeder { place: Place, loads: List<Load> }

pub fn Feeder.is_in(self, block: Name) -> Bool { @place is :block(name) and name == block }

pub type Plan {
  pub readonly profiles: List<Name> = [],
  pub readonly feeders: Map<Name, Feeder> = Map(),
  pub readonly blocks: Map<Name, Figures> = Map(),                // Each has its ordinary figures.
  pub readonly overrides: Map<Name, Map<Name, Figures>> = Map(),  // by block, and then by profile
}
  claim @feeders.size <= max_feeders
  // No profile is listed twice, so a profile's name picks out one load.
  // allow(slow-guard): There are at most 300 profiles, and only the server writes a snapshot.
  claim every later in 0..@profiles.size {
    every earlier in 0..later { @profiles[earlier] != @profiles[later] }
  }
  // Every feeder has a load under every profile.
  claim every _, feeder in @feeders { feeder.loads.size == @profiles.size }
  // No feeder is in a block that doesn't exist.
  claim every _, feeder in @feeders {
    if feeder.place is :block(name) { @blocks.has(name) }
  }
  // No override outlives its block or its profile, so a name that's registered again has none.
  // allow(slow-guard): Each override is looked for among at most 300 profiles.
  claim every block, by_profile in @overrides {
    @blocks.has(block) and every profile, _ in by_profile { @profiles.has(profile) }
  }

// `feeder` is retired, and `into` takes on its load.
pub data Merger { feeder: Name, into: Name } where feeder != into

pub type Edit =
  | add_profile(name: Name, load_by_feeder: Map<Name, Load>)
  | add_feeder(name: Name, load_by_profile: Map<Name, Load>)
  | set_load(feeder: Name, profile: Name, load: Load)
  | set_block(name: Name, figures: Figures)
  | set_override(block: Name, profile: Name, figures: Figures)
  | move(feeder: Name, from: Name?, to: Name?)  // none means no block.
  | protect(feeder: Name)
  | unprotect(feeder: Name)
  | remove_profile(Name)
  | remove_feeder(Name)
  | remove_block(Name)
  | remove_override(block: Name, profile: Name)
  | merge(Merger)

// Nothing saves a Plan whole now. This remains so that older data opens, in `snapshot.read_whole`.
pub Plan is Bytes { is_saved = true }

// The log holds edits.
pub Edit is Bytes { is_saved = true }

pub fn Plan.new() -> Plan { Plan {} }

// Returns none unless these meet Plan's claims.
pub fn Plan.of(
  take profiles: List<Name>,
  take feeders: Map<Name, Feeder>,
  take blocks: Map<Name, Figures>,
  take overrides: Map<Name, Map<Name, Figures>>,
) -> Plan? {
  if feeders.size > max_feeders { return none }
  for at, profile in profiles {
    if profiles[..at].has(profile) { return none }
  }

  for _, feeder in feeders {
    if feeder.loads.size != profiles.size { return none }
    if feeder.place is :block(name) and not blocks.has(name) { return none }
  }

  for block, by_profile in overrides {
    if not blocks.has(block) { return none }
    if not by_profile.all((profile, _) => profiles.has(profile)) { return none }
  }

  Plan { profiles, feeders, blocks, overrides }
}

pub fn Plan.feeder(self, name: Name) -> read Feeder fails Refusal {
  @feeders.get(name) else fail Refusal.unknown(:feeder, name)
}

pub fn Plan.ordinary_figures(self, block: Name) -> Figures fails Refusal {
  @blocks.get(block) else fail Refusal.unknown(:block, block)
}

pub fn Plan.override(self, block: Name, profile: Name) -> Figures? {
  (try @overrides.get(block)).get(profile)
}

// Returns the figures that the block is held to under each profile, in the order of the profiles.
pub fn Plan.figures_in_force(self, block: Name) -> List<Figures> {
  require @blocks.has(block)
  claim result.size == @profiles.size
  claim every index, profile in @profiles {
    result[index] == (override_of(self, block, profile) else @blocks[block])
  }

  ordinary = @blocks[block]
  by_profile = @overrides.get(block) else return List.filled(@profiles.size, ordinary)
  @profiles.map(profile => by_profile.get(profile) else ordinary)
}

pub fn Plan.has_shares(self) -> Bool {
  @blocks.any((_, figures) => figures.has_share())
    or @overrides.any((_, by_profile) => by_profile.any((_, figures) => figures.has_share()))
}

pub fn Plan.profile_index(self, name: Name) -> Size fails Refusal {
  @profiles.find(name) else fail Refusal.unknown(:profile, name)
}

// Returns the plan that results from making the edits in order.
pub fn Plan.after(self, edits: [Edit]) -> Plan fails Refusal {
  // It makes every edit, in order, and only fails if it comes to one that can't be made.
  claim if succeeds { leads_to(self, edits, result) }
  claim if fails reason { is_stopped_by(self, edits, reason) }

  var draft = copy self
  for at, step in edits {
    // The draft is what the edits so far have made.
    invariant leads_to(self, edits[..at], draft)

    draft.apply(step)
  }

  draft
}

fn Plan.apply(edit self, step: Edit) fails Refusal {
  // An edit is made exactly when it can be, and a refusal gives a true reason.
  claim succeeds == can_make(old self, step)
  claim if fails reason { is_cause(old self, step, reason) }

  // It does all that it says, and nothing else.
  claim if succeeds { is_effect(old self, step, self) }

  match step {
    :add_profile(name, load_by_feeder) => @add_profile(name, load_by_feeder)
    :add_feeder(name, load_by_profile) => @add_feeder(name, load_by_profile)
    :set_load(feeder, profile, load) => @set_load(feeder, profile, load)
    :set_block(name, figures) => @set_block(name, figures)
    :set_override(block, profile, figures) => @set_override(block, profile, figures)
    :move(feeder, from, to) => @relocate(feeder, @place_in(from), @place_in(to))
    :protect(feeder) => @relocate(feeder, :spare, :protected)
    :unprotect(feeder) => @relocate(feeder, :protected, :spare)
    :remove_profile(name) => @remove_profile(name)
    :remove_feeder(name) => @remove_feeder(name)
    :remove_block(name) => @remove_block(name)
    :remove_override(block, profile) => @remove_override(block, profile)
    :merge(merger) => @merge(merger)
  }
}

// ## Profiles, feeders and their loads

fn Plan.add_profile(edit self, name: Name, load_by_feeder: Map<Name, Load>) fails Refusal {
  spec step = Edit.add_profile(name, load_by_feeder)
  claim succeeds == can_make(old self, step)
  claim if succeeds { is_effect(old self, step, self) }
  claim if fails reason {
    is_cause(old self, step, reason) and identical(self, old self)
  }

  if @profiles.has(name) { fail Refusal.exists(:profile, name) }
  if @profiles.size >= max_profiles { fail Refusal.too_many(:profile) }
  for feeder, _ in load_by_feeder { _ = @feeder(feeder) }
  for feeder, _ in @feeders {
    if not load_by_feeder.has(feeder) { fail Refusal.missing_load(feeder, name) }
  }

  @profiles.push(name)
  for feeder_name, edit feeder in @feeders {
    feeder.loads.reserve_exact(1)  // A plain push would double the room that all the loads take.
    feeder.loads.push(load_by_feeder[feeder_name])
  }

  // Each feeder has gained one load, at the new profile's position, and no other profile has moved.
  prove every other: Name { @feeders.has(other) == (old @feeders).has(other) }
  prove every other, feeder in @feeders {
    feeder.loads == (old @feeders)[other].loads + [load_by_feeder[other]]
  }

  prove @profiles.find(name) == old @profiles.size
  prove every profile: Name {
    if profile != name { @profiles.find(profile) == (old @profiles).find(profile) }
  }
}

fn Plan.add_feeder(edit self, name: Name, load_by_profile: Map<Name, Load>) fails Refusal {
  spec step = Edit.add_feeder(name, load_by_profile)
  claim succeeds == can_make(old self, step)
  claim if succeeds { is_effect(old self, step, self) }
  claim if fails reason {
    is_cause(old self, step, reason) and identical(self, old self)
  }

  if @feeders.has(name) { fail Refusal.exists(:feeder, name) }
  if @feeders.size >= max_feeders { fail Refusal.too_many(:feeder) }
  for profile, _ in load_by_profile { _ = @profile_index(profile) }

  var loads = List<Load>()
  for at, profile in @profiles {
    invariant loads.size == at
    invariant every i in 0..at { load_by_profile.get(@profiles[i]) == loads[i] }

    loads.push(load_by_profile.get(profile) else fail Refusal.missing_load(name, profile))
  }

  @feeders[name] = Feeder { place: :spare, loads }

  prove every other: Name {
    if other != name { @feeders.get(other) == (old @feeders).get(other) }
  }
}

fn Plan.set_load(edit self, name: Name, profile: Name, load: Load) fails Refusal {
  _ = @feeder(name)
  index = @profile_index(profile)
  @feeders[name].loads[index] = load
}

fn Plan.merge(edit self, merger: Merger) fails Refusal {
  spec step = Edit.merge(merger)
  claim succeeds == can_make(old self, step)
  claim if succeeds { is_effect(old self, step, self) }
  claim if fails reason {
    is_cause(old self, step, reason) and identical(self, old self)
  }

  // The next two are rules in their own words, in case meaning.stet shares a mistake with the code.
  // No load is lost or counted twice, so every profile's demand stays as it was.
  claim every profile in 0..@profiles.size {
    kilowatts_demanded(self, profile) == kilowatts_demanded(old self, profile)
  }

  // A merge leaves every third feeder, and every block's figures and overrides, as they were.
  claim (every other: Name {
    if other != merger.feeder and other != merger.into {
      @feeders.get(other) == (old @feeders).get(other)
    }
  })
    and identical(@blocks, old @blocks)
    and identical(@overrides, old @overrides)

  retired = @feeder(merger.feeder)
  kept = @feeder(merger.into)

  // Only UNPROTECT ends a protection. Otherwise a merge could put a hospital's load in a block.
  if retired.place is :protected { fail Refusal.misplaced(merger.feeder, :protected) }

  var sums = List<Load>()
  for at, profile in @profiles {
    invariant sums.size == at
    invariant every i in 0..at {
      sums[i].units == retired.loads[i].units + kept.loads[i].units
    }

    sum = retired.loads[at] + kept.loads[at]
    sums.push(Load.of(sum) else fail Refusal.too_large(merger.into, profile))
  }

  @feeders[merger.into].loads = sums
  _ = @feeders.swap_remove(merger.feeder)
}

// ## Blocks and their feeders

fn Plan.set_block(edit self, name: Name, figures: Figures) fails Refusal {
  if @blocks.size >= max_blocks and not @blocks.has(name) { fail Refusal.too_many(:block) }
  @blocks[name] = figures
}

fn Plan.set_override(edit self, block: Name, profile: Name, figures: Figures) fails Refusal {
  @check_block(block)
  _ = @profile_index(profile)
  @overrides.get_or_insert(block, Map())[profile] = figures
}

fn Plan.check_block(self, name: Name) fails Refusal {
  if not @blocks.has(name) { fail Refusal.unknown(:block, name) }
}

fn Plan.place_in(self, block: Name?) -> Place fails Refusal {
  name = block else return :spare
  @check_block(name)
  :block(name)
}

// An edit says where the feeder is now, so a planner with an old view of the map can't undo
// another planner's move without knowing it.
fn Plan.relocate(edit self, name: Name, from: Place, to: Place) fails Refusal {
  require if to is :block(block) { @blocks.has(block) }

  @check_place(name, from)
  @feeders[name].place = to
}

fn Plan.check_place(self, name: Name, expected: Place) fails Refusal {
  actual = @feeder(name).place
  if actual != expected { fail Refusal.misplaced(name, actual) }
}

// ## Removals

fn Plan.remove_profile(edit self, name: Name) fails Refusal {
  spec step = Edit.remove_profile(name)
  claim succeeds == can_make(old self, step)
  claim if succeeds { is_effect(old self, step, self) }
  claim if fails reason {
    is_cause(old self, step, reason) and identical(self, old self)
  }

  index = @profile_index(name)
  _ = @profiles.remove(index)
  for _, edit feeder in @feeders { _ = feeder.loads.remove(index) }
  for _, edit by_profile in @overrides { _ = by_profile.swap_remove(name) }
}

// Only a spare feeder can go, so a removal doesn't change a block or end a protection.
fn Plan.remove_feeder(edit self, name: Name) fails Refusal {
  @check_place(name, :spare)
  _ = @feeders.swap_remove(name)
}

fn Plan.remove_block(edit self, name: Name) fails Refusal {
  @check_block(name)
  if @feeders.any((_, feeder) => feeder.is_in(name)) { fail Refusal.not_empty(name) }
  _ = @blocks.swap_remove(name)
  _ = @overrides.swap_remove(name)
}

fn Plan.remove_override(edit self, block: Name, profile: Name) fails Refusal {
  @check_block(block)
  _ = @profile_index(profile)
  if @override(block, profile) is none { fail Refusal.no_override(block, profile) }
  _ = @overrides[block].swap_remove(profile)
}
