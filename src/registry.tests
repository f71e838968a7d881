import ./helpers { grid, refusal_of, registry_with, run }
import ./model { BlockName, FeederName, Figure, Model, Portion, ProfileName, Step, opening }

test "a swap is accepted although each half of it would be refused" {
  var registry = registry_with(grid)
  expect refusal_of(registry, "MOVE mill a b") == "ERR out_of_tolerance a winter 8 18 22"
  expect refusal_of(registry, "MOVE port b a") == "ERR out_of_tolerance a winter 31 18 22"
  expect run(edit registry, "MOVE mill a b; MOVE port b a") == "OK 2"
  expect run(edit registry, "SHOW BLOCK a")
    == "OK 2 5\ntarget 20 tolerance 2\nsheds winter 19\nsheds summer 21\nfeeder port\nfeeder town"
}

test "both ends of the tolerance are inside it, and a kilowatt more is outside" {
  var registry = registry_with(grid)
  expect refusal_of(registry, "MOVE pump - b") == "ERR out_of_tolerance b summer 22.001 18 22"
  expect run(edit registry, "MOVE farm - b") == "OK 2"  // 22 in winter, and 18 in summer
  expect refusal_of(registry, "LOAD farm summer -2.001")
    == "ERR out_of_tolerance b summer 17.999 18 22"
}

test "every kind of edit is held to the tolerance, and not just a move" {
  registry = registry_with(grid)
  for (line, breach) in [
    ("LOAD mall summer 12", "b summer 23 18 22"),
    ("BLOCK b 23 2", "b winter 20 21 25"),
    ("BLOCK c 20 2", "c winter 0 18 22"),
    ("PROFILE night mill=10 town=10 port=5 mall=5 farm=0 pump=0", "b night 10 18 22"),
    ("MOVE mill a b; MOVE port b a; BLOCK a 20 0.5", "a winter 19 19.5 20.5"),
  ] {
    expect refusal_of(registry, line) == "ERR out_of_tolerance {breach}"
  }
}

test "a proposal that changes nothing gets a revision" {
  var registry = registry_with("{grid}; OVERRIDE a winter 20 2")
  before = copy registry.plan
  expect run(edit registry, each("OVERRIDE a winter 20 2", "MOVE mill a a")) == "OK 2"
  expect registry.plan == before
}

test "a block that was made before any profile has to fit the first one" {
  var registry = registry_with("BLOCK a 20 2; FEEDER mill")
  expect refusal_of(registry, "PROFILE winter mill=20") == "ERR out_of_tolerance a winter 0 18 22"
  expect run(edit registry, "PROFILE winter mill=20; MOVE mill - a") == "OK 2"
}

test "a protected feeder can't be moved until it's unprotected" {
  var registry = registry_with("{grid}; PROTECT farm")
  expect refusal_of(registry, "MOVE farm - a") == "ERR misplaced farm protected"
  expect refusal_of(registry, "MOVE farm - -; MOVE farm - a") == "ERR misplaced farm protected"
  expect refusal_of(registry, "PROTECT pump; MOVE pump - a") == "ERR misplaced pump protected"
  expect refusal_of(registry, "UNPROTECT mill") == "ERR misplaced mill block a"
  expect run(edit registry, "UNPROTECT farm; MOVE farm - a") == "OK 2"
}

test "to protect a feeder that's in a block, a proposal has to take it out and make up for it" {
  var registry = registry_with(grid)
  expect refusal_of(registry, "PROTECT town") == "ERR misplaced town block a"
  expect refusal_of(registry, "MOVE town a -; PROTECT town")
    == "ERR out_of_tolerance a winter 12 18 22"
  expect run(edit registry, "MOVE town a -; PROTECT town; BLOCK a 11 1") == "OK 2"
  expect run(edit registry, "SHOW FEEDER town")
    == "OK 2 3\nprotected\nload winter 8\nload summer 10"
}

// Makes one proposal to both, and expects the same verdict and then the same answers.
fn propose_to_both(edit registry: Registry, edit plain: Model, steps: [Step]) {
  attempt = plain.attempt(steps)
  var revision = registry.revision
  reply = run(edit registry, attempt.line)
  if attempt.refusals.is_empty() {
    revision += 1
    expect reply == "OK {revision}"
    plain = attempt.next
  } else {
    expect attempt.refusals.has(reply)
  }

  for question, answer in plain.replies(revision) { expect run(edit registry, question) == answer }
}

// Returns a registry and a model that agree on the opening and a third profile.
fn both_opened(unit: Int) -> (Registry, Model) {
  var registry = Registry.new(), plain = Model { unit }
  propose_to_both(edit registry, edit plain, opening + [:profile(:r, -1)])
  expect registry.revision == 1
  (registry, plain)
}

// The largest unit takes a load to just under the limit, and a total beyond it.
table Scale | kilowatts: Int {
  kilowatt  | 1
  fraction  | 335
  megawatt  | 1000
  largest   | 142_857_142
}

test "the registry agrees with a plain model" (
  scale: Scale,
  proposals: List<(Step, Step?, Step?)>,
) {
  var (registry, plain) = both_opened(scale.kilowatts)
  for (first, second, third) in proposals {
    steps = [some(first), second, third].filter_map(step => step)
    propose_to_both(edit registry, edit plain, steps)
  }
}

test "every pair of moves gets the model's verdict" {
  var registry = Registry.new(), plain = Model {}
  propose_to_both(edit registry, edit plain, opening)

  places: List<BlockName?> = [none, :a, :b]
  var moves = List<Step>()
  for feeder in FeederName.all {
    for from in places { moves.append(places.map(to => Step.move(feeder, from, to))) }
  }

  for first in moves {
    for second in moves {
      var real = copy registry, modeled = copy plain
      propose_to_both(edit real, edit modeled, [first, second])
    }
  }
}

// Random edits are mostly refused, so this makes sure that each kind follows each other kind.
test "every pair of edits of any kinds gets the model's verdict" {
  (registry, plain) = both_opened(Scale.fraction.kilowatts)
  var steps: List<Step> = [:block(:a, :units(3), :units(3)), :block(:b, :units(0), :units(0))]
  steps.append([:remove_block(:a), :remove_block(:b)])
  steps.append([:move(:f, :a, none), :move(:g, :b, :a), :move(:h, none, :a), :move(:i, none, :b)])
  for feeder in [FeederName.f, :h, :i] {
    steps.append([:feeder(feeder, 0), :protect(feeder), :unprotect(feeder), :remove_feeder(feeder)])
  }

  for profile in ProfileName.all {
    steps.append([:profile(profile, -1), :load(:f, profile, 3), :remove_profile(profile)])
  }

  steps.append([
    :block(:a, :percent(:quarter), :percent(:third)),
    :block(:b, :percent(:third), :units(1)),
  ])

  steps.append([
    :override(:a, :p, :percent(:quarter), :units(1)),
    :override(:b, :q, :units(0), :units(0)),
    :override(:b, :s, :units(0), :percent(:whole)),
    :remove_override(:a, :p),
    :remove_override(:b, :s),
  ])

  steps.append([:profile_for(:s, Set.of([:f, :g, :i])), :feeder_for(:h, Set.of([:r, :p]))])
  steps.append([:merge(:h, :f), :merge(:f, :h), :merge(:g, :i), :merge(:i, :f), :merge(:h, :h)])

  for first in steps {
    for second in steps {
      var real = copy registry, modeled = copy plain
      propose_to_both(edit real, edit modeled, [first, second])
    }
  }
}

test "every pair of figures gets the model's verdict, as demand falls below zero" {
  (registry, plain) = both_opened(each(Scale.all).kilowatts)
  figures = [Figure.units(0), :units(1), :units(3)] + Portion.all.map(part => Figure.percent(part))
  slump: List<Step> = [:load(:f, :p, -1), :load(:h, :p, -1), :load(:i, :p, -1)]
  for target in figures {
    for tolerance in figures {
      var real = copy registry, modeled = copy plain
      propose_to_both(edit real, edit modeled, [
        :block(:a, :units(0), :units(6)),
        :block(:b, target, tolerance),
      ])
      for step in slump { propose_to_both(edit real, edit modeled, [step]) }
    }
  }
}

// ## Shares

test "a share follows every feeder's load, so a proposal can break a block that it never names" {
  // Demand is 43 MW in winter, and 40.001 MW in summer.
  var registry = registry_with("{grid}; PROTECT farm; BLOCK b 48% 2.5%")
  for (line, breach) in [
    ("LOAD farm winter 3", "b winter 20 20.02 22.22"),
    ("FEEDER shop winter=0 summer=-1", "b summer 20 17.746 19.695"),
    ("REMOVE FEEDER pump", "b summer 20 17.29 19.19"),
  ] {
    expect refusal_of(registry, line) == "ERR out_of_tolerance {breach}"
  }

  expect run(edit registry, "REMOVE FEEDER pump; LOAD farm summer 0") == "OK 2"
}

test "a band that falls between two kilowatts fits no total" {
  registry = registry_with("PROFILE p; FEEDER f p=0.001; FEEDER g p=0.002")
  expect refusal_of(registry, "BLOCK a 50% 1%; MOVE f - a")
    == "ERR out_of_tolerance a p 0.001 0.002 0.001"
  expect refusal_of(registry, "BLOCK a 50% 1%; MOVE g - a")
    == "ERR out_of_tolerance a p 0.002 0.002 0.001"
}

test "a negative low is rounded up too" {
  registry = registry_with("PROFILE p; FEEDER f p=-0.002; FEEDER g p=0.005")
  expect refusal_of(registry, "BLOCK a 0 50%; MOVE f - a")
    == "ERR out_of_tolerance a p -0.002 -0.001 0.001"
}

test "shares of the largest demand are exact" {
  registry =
    registry_with("PROFILE p;" + List.filled_by(20_000, i => "FEEDER f{i} p=1000000").join(";"))
  expect refusal_of(registry, "BLOCK a 100% 99.999%")
    == "ERR out_of_tolerance a p 0 200000 39999800000"
}

// ## Overrides

test "an override replaces the ordinary figures under its own profile, and only there" {
  var registry = registry_with("{grid}; OVERRIDE a summer 1 1; OVERRIDE a summer 50% 12%")
  expect run(edit registry, "LOAD mill summer 14") == "OK 2"
  expect refusal_of(registry, "LOAD mill winter 16") == "ERR out_of_tolerance a winter 24 18 22"
  expect refusal_of(registry, "LOAD port summer 15") == "ERR out_of_tolerance b summer 24 18 22"
  expect refusal_of(registry, "LOAD farm summer 18")
    == "ERR out_of_tolerance a summer 24 24.321 39.68"
  expect refusal_of(registry, "REMOVE OVERRIDE a summer")
    == "ERR out_of_tolerance a summer 24 18 22"
}

test "an override that equals the ordinary figures doesn't follow them" {
  var registry = registry_with("FEEDER spare; BLOCK spare 4 0; MOVE spare - spare")
  expect run(edit registry, "PROFILE w spare=4; OVERRIDE spare w 4 0") == "OK 2"
  expect run(edit registry, "BLOCK spare 9 1") == "OK 3"
  expect refusal_of(registry, "REMOVE OVERRIDE spare w") == "ERR out_of_tolerance spare w 4 8 10"
}

test "an override needs a registered block and profile, and only one that exists can be removed" {
  registry = registry_with("{grid}; OVERRIDE a summer 20 1")
  for (line, reply) in [
    ("OVERRIDE c dawn 1 1", "ERR unknown block c"),
    ("OVERRIDE a dawn 1 1", "ERR unknown profile dawn"),
    ("REMOVE OVERRIDE c dawn", "ERR unknown block c"),
    ("REMOVE OVERRIDE a dawn", "ERR unknown profile dawn"),
    ("REMOVE OVERRIDE a winter", "ERR no_override a winter"),
    ("REMOVE OVERRIDE b summer", "ERR no_override b summer"),
    ("REMOVE OVERRIDE a summer; REMOVE OVERRIDE a summer", "ERR no_override a summer"),
  ] {
    expect refusal_of(registry, line) == reply
  }
}

// Every pair has figures of its own, so that an override that strayed would show.
test "overrides stay with their blocks and profiles as others come and go" {
  var (registry, plain) = both_opened(Scale.fraction.kilowatts)
  var setup: List<Step> = [:move(:f, :a, none), :block(:a, :units(0), :units(1))]
  var changes = List<List<Step>>()
  for profile in [ProfileName.r, :p, :q] {
    setup.push(:override(:a, profile, :units(Int(profile)), :units(5)))
    setup.push(:override(:b, profile, :units(Int(profile)), :units(6)))
    changes.append([
      [:remove_profile(profile)],
      [:profile(profile, 0)],
      [:remove_profile(profile), :profile(profile, 1)],
      [:remove_override(:a, profile)],
    ])
  }

  changes.append([
    [:remove_block(:a)],
    [:block(:a, :units(0), :units(2))],
    [:remove_block(:a), :block(:a, :units(0), :units(3))],
  ])
  propose_to_both(edit registry, edit plain, setup)
  expect registry.revision == 2

  for first in changes {
    for second in changes {
      var real = copy registry, modeled = copy plain
      propose_to_both(edit real, edit modeled, first)
      propose_to_both(edit real, edit modeled, second)
    }
  }
}

// ## Merges

// At the largest scale, three feeders' loads under q are too large for one.
test "every pair of merges gets the model's verdict, together or one at a time" {
  var (registry, plain) = both_opened(each(Scale.all).kilowatts)
  propose_to_both(edit registry, edit plain, [
    :block(:a, :percent(:half), :percent(:half)),
    :override(:b, :q, :units(2), :units(2)),
    :load(:f, :q, 4),
    :load(:h, :q, 3),
  ])
  expect registry.revision == 2

  merges = FeederName.all.flat_map(feeder => FeederName.all.map(into => Step.merge(feeder, into)))
  for first in merges {
    for second in merges {
      var real = copy registry, modeled = copy plain
      propose_to_both(edit real, edit modeled, [first, second])

      real = copy registry
      modeled = copy plain
      propose_to_both(edit real, edit modeled, [first])
      propose_to_both(edit real, edit modeled, [second])
    }
  }
}

test "a merge is held to the tolerance of the block that it leaves, and of the one that it joins" {
  var registry = registry_with(grid)
  expect refusal_of(registry, "MERGE town farm") == "ERR out_of_tolerance a winter 12 18 22"
  expect refusal_of(registry, "MERGE pump mall") == "ERR out_of_tolerance b summer 22.001 18 22"
  expect run(edit registry, "MERGE town mall; MOVE port b a; LOAD port winter 10; BLOCK b 18 1")
    == "OK 2"
}
