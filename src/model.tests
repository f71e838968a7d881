// A slow, plain registry, written from SPEC.md and README.md. It shares no code with the real one,
// and has another shape: each block lists its feeders, so only the rules keep those lists apart.

// With so few names, random edits often meet.
pub type FeederName = f | g | h | i
pub type BlockName = a | b
pub type ProfileName = p | q | r | s

// These count in the model's `unit`, so totals often land just on or just past a limit.
pub type Power = Int where -1 <= it <= 4
pub type UnitCount = Int where 0 <= it <= 6

// Shares that land on whole kilowatts, just short of them and between them, and both extremes.
pub table Portion | thousandths: Int {
  nothing         | 0
  least           | 1
  eighth          | 12_500
  quarter         | 25_000
  third           | 33_333
  half            | 50_000
  whole           | 100_000
}

pub type Figure = units(UnitCount) | percent(Portion)

pub type Step =
  | profile(ProfileName, Power)
  | feeder(FeederName, Power)
  // These two give loads for just the names that they list, which may be too few or too many.
  | profile_for(ProfileName, Set<FeederName>)
  | feeder_for(FeederName, Set<ProfileName>)
  | load(FeederName, ProfileName, Power)
  | block(BlockName, target: Figure, tolerance: Figure)
  | override(BlockName, ProfileName, target: Figure, tolerance: Figure)
  | move(FeederName, from: BlockName?, to: BlockName?)
  | protect(FeederName)
  | unprotect(FeederName)
  | remove_profile(ProfileName)
  | remove_feeder(FeederName)
  | remove_block(BlockName)
  | remove_override(BlockName, ProfileName)
  | merge(FeederName, into: FeederName)

pub data ModelBlock { target: Figure, tolerance: Figure, feeders: Set<FeederName> }

pub data Model {
  unit: Int = 1000,  // in kilowatts
  profiles: List<ProfileName> = [],
  feeders: Set<FeederName> = Set(),
  protected: Set<FeederName> = Set(),
  loads: Map<(FeederName, ProfileName), Int> = Map(),
  blocks: Map<BlockName, ModelBlock> = Map(),
  overrides: Map<(BlockName, ProfileName), (Figure, Figure)> = Map(),
}

// Two blocks of one feeder each, a spare feeder and a protected one.
pub const opening: List<Step> = [
  :profile(:p, 0),
  :profile(:q, 0),
  :feeder(:f, 1),
  :feeder(:g, 1),
  :feeder(:h, 1),
  :feeder(:i, 0),
  :block(:a, :units(2), :units(2)),
  :block(:b, :units(2), :units(1)),
  :move(:f, none, :a),
  :move(:g, none, :b),
  :protect(:i),
]

// A proposal, as a planner would send it. It has to get one of the `refusals`, and if there are
// none it has to be accepted, and leave `next`.
pub data Attempt { line: Text, refusals: List<Text>, next: Model }

pub fn Model.attempt(self, steps: [Step]) -> Attempt {
  var next = copy self, edits = List<Text>(), refusals = List<Text>()
  for step in steps {
    edits.push(next.spell(step))
    if refusals.is_empty() { refusals = next.objections(step).map(words => "ERR {words}") }
    if refusals.is_empty() { next.make(step) }
  }

  if refusals.is_empty() { refusals = next.breaches() }

  // A malformed line is refused before any of its edits is tried.
  if steps.find_where(step => step is :merge(feeder, into) and feeder == into) is some(index) {
    refusals = ["ERR bad_edit {index + 1}"]
  }

  Attempt { line: edits.join("; "), refusals, next }
}

// A new feeder's loads all differ, and so do those of neighboring feeders, so that a mix-up shows.
fn load_for(power: Power, feeder: FeederName, profile: ProfileName) -> Int {
  power + (Int(feeder) + Int(profile)) % 2 + Int(profile) / 2 * 2
}

// Writes that many units as megawatts, such as 0.25.
fn Model.mw(self, units: Int) -> Text { decimal(units * @unit) }

fn decimal(thousandths: Int) -> Text {
  var digits = "{thousandths.abs() / 1000}.{(thousandths.abs() % 1000).zero_pad(3)}"
  while digits.ends_with("0") { _ = digits.pop() }
  "{if thousandths < 0 { "-" } else { "" }}{digits.trim_suffix(".")}"
}

fn Model.spell_figure(self, figure: Figure) -> Text {
  match figure {
    :units(units) => @mw(units)
    :percent(portion) => "{decimal(portion.thousandths)}%"
  }
}

fn Model.spell(self, step: Step) -> Text {
  match step {
    :profile(name, power) => @spell_profile(name, power, @feeders.keys())
    :feeder(name, power) => @spell_feeder(name, power, @profiles)
    :profile_for(name, feeders) => @spell_profile(name, 0, feeders.keys())
    :feeder_for(name, profiles) => @spell_feeder(name, 0, profiles.keys())
    :load(feeder, profile, power) => "LOAD {feeder.name} {profile.name} {@mw(power)}"
    :block(name, target, tolerance) =>
      "BLOCK {name.name} {@spell_figure(target)} {@spell_figure(tolerance)}"
    :override(block, profile, target, tolerance) =>
      "OVERRIDE {block.name} {profile.name} {@spell_figure(target)} {@spell_figure(tolerance)}"
    :move(feeder, from, to) => "MOVE {feeder.name} {from?.name else "-"} {to?.name else "-"}"
    :protect(feeder) => "PROTECT {feeder.name}"
    :unprotect(feeder) => "UNPROTECT {feeder.name}"
    :remove_profile(name) => "REMOVE PROFILE {name.name}"
    :remove_feeder(name) => "REMOVE FEEDER {name.name}"
    :remove_block(name) => "REMOVE BLOCK {name.name}"
    :remove_override(block, profile) => "REMOVE OVERRIDE {block.name} {profile.name}"
    :merge(feeder, into) => "MERGE {feeder.name} {into.name}"
  }
}

fn Model.spell_profile(self, name: ProfileName, power: Power, feeders: [FeederName]) -> Text {
  loads = feeders.map(feeder => "{feeder.name}={@mw(load_for(power, feeder, name))}")
  "PROFILE {name.name} {loads.join(" ")}"
}

fn Model.spell_feeder(self, name: FeederName, power: Power, profiles: [ProfileName]) -> Text {
  loads = profiles.map(profile => "{profile.name}={@mw(load_for(power, name, profile))}")
  "FEEDER {name.name} {loads.join(" ")}"
}

// ## Refusing a step

// Every true reason why the step can't be taken. README.md doesn't say which of several is given.
fn Model.objections(self, step: Step) -> List<Text> {
  match step {
    :profile(name, _) => @objections(:profile_for(name, @feeders))
    :feeder(name, _) => @objections(:feeder_for(name, Set.of(@profiles)))
    :profile_for(name, given) => objection(@profiles.has(name), "exists profile {name.name}")
      + given.keys().flat_map(feeder => @need_feeder(feeder))
      + @feeders.keys().flat_map(
        feeder => objection(not given.has(feeder), "missing_load {feeder.name} {name.name}")
      )
    :feeder_for(name, given) => objection(@feeders.has(name), "exists feeder {name.name}")
      + given.keys().flat_map(profile => @need_profile(profile))
      + @profiles.flat_map(
        profile => objection(not given.has(profile), "missing_load {name.name} {profile.name}")
      )
    :load(feeder, profile, _) => @need_feeder(feeder) + @need_profile(profile)
    :block(_, _, _) => []
    :override(block, profile, _, _) => @need_block(block) + @need_profile(profile)
    :move(feeder, from, to) => {
      source: Text = if from is some(block) { "block {block.name}" } else { "spare" }
      @need_place(feeder, source) + @need_block(from) + @need_block(to)
    }
    :protect(feeder) | :remove_feeder(feeder) => @need_place(feeder, "spare")
    :unprotect(feeder) => @need_place(feeder, "protected")
    :remove_profile(name) => @need_profile(name)
    :remove_block(name) => {
      block = @blocks.get(name) else return @need_block(name)
      objection(not block.feeders.is_empty(), "not_empty {name.name}")
    }
    :remove_override(block, profile) => {
      unknown = @need_block(block) + @need_profile(profile)
      if not unknown.is_empty() { return unknown }
      objection(not @overrides.has((block, profile)), "no_override {block.name} {profile.name}")
    }
    // For a merge it does say, so this gives just the first.
    :merge(feeder, into) => {
      unknown = @need_feeder(feeder) + @need_feeder(into)
      if not unknown.is_empty() { return unknown.first_items(1) }
      if @protected.has(feeder) { return ["misplaced {feeder.name} protected"] }
      for profile in @profiles {
        kilowatts = (@loads[(feeder, profile)] + @loads[(into, profile)]) * @unit
        if kilowatts.abs() > 1_000_000_000 { return ["too_large {into.name} {profile.name}"] }
      }

      []
    }
  }
}

fn objection(applies: Bool, take words: Text) -> List<Text> {
  if applies { [words] } else { [] }
}

fn Model.need_feeder(self, name: FeederName) -> List<Text> {
  objection(not @feeders.has(name), "unknown feeder {name.name}")
}

fn Model.need_profile(self, name: ProfileName) -> List<Text> {
  objection(not @profiles.has(name), "unknown profile {name.name}")
}

fn Model.need_block(self, block: BlockName?) -> List<Text> {
  name = block else return []
  objection(not @blocks.has(name), "unknown block {name.name}")
}

fn Model.need_place(self, feeder: FeederName, place: Str) -> List<Text> {
  if not @feeders.has(feeder) { return @need_feeder(feeder) }
  actual = @places(feeder).join(" and ")
  objection(actual != place, "misplaced {feeder.name} {actual}")
}

// ## Taking a step

// The step must have no objections.
fn Model.make(edit self, step: Step) {
  match step {
    :profile(name, power) => {
      @profiles.push(name)
      for feeder in @feeders { @loads[(feeder, name)] = load_for(power, feeder, name) }
    }
    :feeder(name, power) => {
      _ = @feeders.add(name)
      for profile in @profiles { @loads[(name, profile)] = load_for(power, name, profile) }
    }
    :profile_for(name, _) => @make(:profile(name, 0))
    :feeder_for(name, _) => @make(:feeder(name, 0))
    :load(feeder, profile, power) => @loads[(feeder, profile)] = power
    :block(name, target, tolerance) => {
      feeders = copy (@blocks.get(name)?.feeders else Set<FeederName>())
      @blocks[name] = ModelBlock { target, tolerance, feeders }
    }
    :override(block, profile, target, tolerance) =>
      @overrides[(block, profile)] = (target, tolerance)
    :move(feeder, from, to) => {
      if from is some(name) { _ = @blocks[name].feeders.swap_remove(feeder) }
      if to is some(name) { _ = @blocks[name].feeders.add(feeder) }
    }
    :protect(feeder) => _ = @protected.add(feeder)
    :unprotect(feeder) => _ = @protected.swap_remove(feeder)
    :remove_profile(name) => @profiles.retain(profile => profile != name)
    :remove_feeder(name) => _ = @feeders.swap_remove(name)
    :remove_block(name) => _ = @blocks.swap_remove(name)
    :remove_override(block, profile) => _ = @overrides.swap_remove((block, profile))
    :merge(feeder, into) => {
      for profile in @profiles { @loads[(into, profile)] += @loads[(feeder, profile)] }
      for _, edit block in @blocks { _ = block.feeders.swap_remove(feeder) }
      _ = @feeders.swap_remove(feeder)
    }
  }

  @overrides = @overrides.filter((pair, _) => @blocks.has(pair.0) and @profiles.has(pair.1))
}

// ## What planners see

fn Model.places(self, feeder: FeederName) -> List<Text> {
  var places = List<Text>()
  if @protected.has(feeder) { places.push("protected") }
  for name, block in @blocks {
    if block.feeders.has(feeder) { places.push("block {name.name}") }
  }

  if places.is_empty() { ["spare"] } else { places }
}

fn Model.sheds(self, block: ModelBlock, profile: ProfileName) -> Int {
  block.feeders.keys().sum(feeder => @loads[(feeder, profile)])
}

fn Model.demand(self, profile: ProfileName) -> Int {
  @feeders.keys().sum(feeder => @loads[(feeder, profile)])
}

// What the figure comes to under that profile, in milliwatts, of which it's a whole number.
fn Model.milliwatts(self, figure: Figure, profile: ProfileName) -> Int {
  match figure {
    :units(units) => units * @unit * 1_000_000
    :percent(_) if @demand(profile) < 0 => 0
    :percent(portion) => @demand(profile) * @unit * 10 * portion.thousandths
  }
}

// The least and the most that the block may shed, in milliwatts.
fn Model.exact_limits(self, block: BlockName, profile: ProfileName) -> (Int, Int) {
  figures = @overrides.get((block, profile)) else (@blocks[block].target, @blocks[block].tolerance)
  target = @milliwatts(figures.0, profile)
  tolerance = @milliwatts(figures.1, profile)
  (target - tolerance, target + tolerance)
}

// The block's low and high, in kilowatts.
fn Model.limits(self, block: BlockName, profile: ProfileName) -> (Int, Int) {
  (least, most) = @exact_limits(block, profile)
  low = least / 1_000_000 + if least % 1_000_000 > 0 { 1 } else { 0 }
  (low, most / 1_000_000)
}

// Every refusal over a tolerance that would be true of this model.
pub fn Model.breaches(self) -> List<Text> {
  var breaches = List<Text>()
  for name, block in @blocks {
    for profile in @profiles {
      total = @sheds(block, profile)
      (least, most) = @exact_limits(name, profile)
      if least <= total * @unit * 1_000_000 <= most { continue }
      (low, high) = @limits(name, profile)
      band = "{decimal(low)} {decimal(high)}"
      breaches.push("ERR out_of_tolerance {name.name} {profile.name} {@mw(total)} {band}")
    }
  }

  breaches
}

// Every question that the model's names allow, each with its whole reply at this revision.
pub fn Model.replies(self, revision: Int) -> Map<Text, Text> {
  var replies = Map<Text, Text>()
  for name in FeederName.all {
    replies["SHOW FEEDER {name.name}"] = "ERR unknown feeder {name.name}"
  }

  for name in BlockName.all {
    replies["SHOW BLOCK {name.name}"] = "ERR unknown block {name.name}"
  }

  for name in ProfileName.all {
    replies["SHOW PROFILE {name.name}"] = "ERR unknown profile {name.name}"
  }

  for (question, lines) in @answers() {
    replies[question] = "OK {revision} {lines.size}\n{lines.join("\n")}".trim_end()
  }

  replies
}

// Questions that show all of the model, each with the lines of its answer.
fn Model.answers(self) -> List<(Text, List<Text>)> {
  var answers = List<(Text, List<Text>)>(), feeder_list = List<Text>(), block_list = List<Text>()
  for feeder in FeederName.all.filter(name => @feeders.has(name)) {
    feeder_list.append(@places(feeder).map(place => "{feeder.name} {place}"))
    loads = @profiles.map(profile => "load {profile.name} {@mw(@loads[(feeder, profile)])}")
    answers.push(("SHOW FEEDER {feeder.name}", @places(feeder) + loads))
  }

  for name in BlockName.all {
    block = @blocks.get(name) else continue
    var lines: List<Text> = [
      "target {@spell_figure(block.target)} tolerance {@spell_figure(block.tolerance)}",
    ]
    block_list.push("{name.name} {lines[0]}")
    lines.append(@profiles.map(profile => "sheds {profile.name} {@mw(@sheds(block, profile))}"))
    for profile in @profiles {
      (target, tolerance) = @overrides.get((name, profile)) else continue
      figures = "target {@spell_figure(target)} tolerance {@spell_figure(tolerance)}"
      lines.push("override {profile.name} {figures}")
    }

    lines.append(block.feeders.map(feeder => "feeder {feeder.name}").sorted())
    answers.push(("SHOW BLOCK {name.name}", lines))
  }

  for profile in @profiles {
    answers.push(("SHOW PROFILE {profile.name}", @profile_lines(profile)))
  }

  answers.push(("LIST MARGINS", BlockName.all.filter_map(name => @margin_line(name))))
  answers.push(("LIST PROFILES", @profiles.map(profile => "{profile.name}")))
  answers.push(("LIST FEEDERS", feeder_list))
  answers.push(("LIST BLOCKS", block_list))
  answers
}

fn Model.profile_lines(self, profile: ProfileName) -> List<Text> {
  var lines: List<Text> = ["demand {@mw(@demand(profile))}"]
  for name in BlockName.all {
    total = @sheds(@blocks.get(name) else continue, profile)
    (low, high) = @limits(name, profile)
    lines.push("block {name.name} sheds {@mw(total)} low {decimal(low)} high {decimal(high)}")
  }

  lines
}

fn Model.margin_line(self, name: BlockName) -> Text? {
  block = try @blocks.get(name)
  var line: Text? = none, nearest = 0
  for profile in @profiles {
    (low, high) = @limits(name, profile)
    for limit in [low, high] {
      distance = (@sheds(block, profile) * @unit - limit).abs()
      if line is none or distance < nearest {
        nearest = distance
        line = "{name.name} {profile.name} {decimal(distance)}"
      }
    }
  }

  line
}
