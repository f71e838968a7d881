// A slow, plain registry, written from SPEC.md and README.md. It shares no code with the real one,
// and has another shape: each block lists its feeders, so only the rules keep those lists apart.

// With so few names, random edits often meet.
pub type FeederName = f | g | h | i
pub type BlockName = a | b
pub type ProfileName = p | q
pub type Power = Int where -1 <= it <= 4
pub type Band = Int where 0 <= it <= 6

pub type Step =
  | profile(ProfileName, Power)
  | feeder(FeederName, Power)
  | load(FeederName, ProfileName, Power)
  | block(BlockName, target: Band, tolerance: Band)
  | move(FeederName, from: BlockName?, to: BlockName?)
  | protect(FeederName)
  | unprotect(FeederName)
  | remove_profile(ProfileName)
  | remove_feeder(FeederName)
  | remove_block(BlockName)

pub data ModelBlock { target: Int, tolerance: Int, feeders: Set<FeederName> }

pub data Model {
  profiles: List<ProfileName> = [],
  feeders: Set<FeederName> = Set(),
  protected: Set<FeederName> = Set(),
  loads: Map<(FeederName, ProfileName), Int> = Map(),
  blocks: Map<BlockName, ModelBlock> = Map(),
}

// Two blocks of one feeder each, a spare feeder and a protected one.
pub const opening: List<Step> = [
  :profile(:p, 0),
  :profile(:q, 0),
  :feeder(:f, 1),
  :feeder(:g, 1),
  :feeder(:h, 1),
  :feeder(:i, 0),
  :block(:a, 2, 2),
  :block(:b, 2, 1),
  :move(:f, none, :a),
  :move(:g, none, :b),
  :protect(:i),
]

// Returns the line that a planner would send for these steps, and the model after them. That's none
// if a step can't be taken. The model may be out of tolerance.
pub fn Model.attempt(self, steps: [Step]) -> (Text, Model?) {
  var next = copy self, edits = List<Text>(), is_possible = true
  for step in steps {
    edits.push(next.spell(step))
    if is_possible { is_possible = next.make(step) }
  }

  (edits.join("; "), if is_possible { next } else { none })
}

// A new feeder's or profile's loads differ by one from each other, so that a mix-up shows.
fn load_for(power: Power, feeder: FeederName, profile: ProfileName) -> Int {
  power + (Int(feeder) + Int(profile)) % 2
}

fn Model.spell(self, step: Step) -> Text {
  match step {
    :profile(name, power) => "PROFILE {name.name} "
      + @feeders.map(feeder => "{feeder.name}={load_for(power, feeder, name)}").join(" ")
    :feeder(name, power) => "FEEDER {name.name} "
      + @profiles.map(profile => "{profile.name}={load_for(power, name, profile)}").join(" ")
    :load(feeder, profile, power) => "LOAD {feeder.name} {profile.name} {power}"
    :block(name, target, tolerance) => "BLOCK {name.name} {target} {tolerance}"
    :move(feeder, from, to) => "MOVE {feeder.name} {from?.name else "-"} {to?.name else "-"}"
    :protect(feeder) => "PROTECT {feeder.name}"
    :unprotect(feeder) => "UNPROTECT {feeder.name}"
    :remove_profile(name) => "REMOVE PROFILE {name.name}"
    :remove_feeder(name) => "REMOVE FEEDER {name.name}"
    :remove_block(name) => "REMOVE BLOCK {name.name}"
  }
}

// Returns false if the step can't be taken, and the model must then be discarded.
fn Model.make(edit self, step: Step) -> Bool {
  match step {
    :profile(name, power) => {
      if @profiles.has(name) { return false }
      @profiles.push(name)
      for feeder in @feeders { @loads[(feeder, name)] = load_for(power, feeder, name) }
    }
    :feeder(name, power) => {
      if not @feeders.add(name) { return false }
      for profile in @profiles { @loads[(name, profile)] = load_for(power, name, profile) }
    }
    :load(feeder, profile, power) => {
      if not @feeders.has(feeder) or not @profiles.has(profile) { return false }
      @loads[(feeder, profile)] = power
    }
    :block(name, target, tolerance) => {
      feeders = copy (@blocks.get(name)?.feeders else Set<FeederName>())
      @blocks[name] = ModelBlock { target, tolerance, feeders }
    }
    :move(feeder, from, to) => {
      if from is some(name) {
        edit source = @blocks.get(name) else return false
        if not source.feeders.has(feeder) { return false }
        _ = source.feeders.swap_remove(feeder)
      }

      if not @is_spare(feeder) { return false }
      if to is some(name) {
        edit destination = @blocks.get(name) else return false
        _ = destination.feeders.add(feeder)
      }
    }
    :protect(feeder) => return @is_spare(feeder) and @protected.add(feeder)
    :unprotect(feeder) => {
      if not @protected.has(feeder) { return false }
      _ = @protected.swap_remove(feeder)
    }
    :remove_profile(name) => _ = @profiles.remove(@profiles.find(name) else return false)
    :remove_feeder(name) => {
      if not @is_spare(name) { return false }
      _ = @feeders.swap_remove(name)
    }
    :remove_block(name) =>
      return @blocks.swap_remove(name) is some(gone) and gone.feeders.is_empty()
  }

  true
}

fn Model.is_spare(self, feeder: FeederName) -> Bool {
  @feeders.has(feeder) and @places(feeder) == ["spare"]
}

fn Model.places(self, feeder: FeederName) -> List<Text> {
  var places = List<Text>()
  if @protected.has(feeder) { places.push("protected") }
  for name, block in @blocks {
    if block.feeders.has(feeder) { places.push("block {name.name}") }
  }

  if places.is_empty() { ["spare"] } else { places }
}

fn Model.sheds(self, block: ModelBlock, profile: ProfileName) -> Int {
  block.feeders.keys().sum(feeder => @loads[(feeder, profile)])
}

// Every refusal over a tolerance that would be true of this model.
pub fn Model.breaches(self) -> List<Text> {
  var breaches = List<Text>()
  for name, block in @blocks {
    for profile in @profiles {
      total = @sheds(block, profile)
      if (total - block.target).abs() <= block.tolerance { continue }
      band = "{block.target - block.tolerance} {block.target + block.tolerance}"
      breaches.push("ERR out_of_tolerance {name.name} {profile.name} {total} {band}")
    }
  }

  breaches
}

// Questions that show all of the model, each with the lines of its answer.
pub fn Model.answers(self) -> List<(Text, List<Text>)> {
  var answers = List<(Text, List<Text>)>(), feeder_list = List<Text>(), block_list = List<Text>()
  for feeder in FeederName.all.filter(name => @feeders.has(name)) {
    feeder_list.append(@places(feeder).map(place => "{feeder.name} {place}"))
    loads = @profiles.map(profile => "load {profile.name} {@loads[(feeder, profile)]}")
    answers.push(("SHOW FEEDER {feeder.name}", @places(feeder) + loads))
  }

  for name in BlockName.all {
    block = @blocks.get(name) else continue
    var lines: List<Text> = ["target {block.target} tolerance {block.tolerance}"]
    block_list.push("{name.name} {lines[0]}")
    lines.append(@profiles.map(profile => "sheds {profile.name} {@sheds(block, profile)}"))
    lines.append(block.feeders.map(feeder => "feeder {feeder.name}").sorted())
    answers.push(("SHOW BLOCK {name.name}", lines))
  }

  answers.push(("LIST PROFILES", @profiles.map(profile => "{profile.name}")))
  answers.push(("LIST FEEDERS", feeder_list))
  answers.push(("LIST BLOCKS", block_list))
  answers
}
