// Compares the registry with the plain model in model.tests, over edits of every kind.
import ./helpers { run }
import ./model { BlockName, FeederName, Model, ProfileName, Step, opening }
import ./registry { Registry }

// Makes one proposal to both, and expects the same verdict and then the same answers.
pub fn propose_to_both(edit registry: Registry, edit plain: Model, steps: [Step]) {
  attempt = plain.attempt(steps)
  var revision = registry.revision
  reply = run(edit registry, attempt.line)
  if attempt.refusals.is_empty() {
    revision += 1
    expect reply == "OK {revision}"
    plain = attempt.next
  } else {
    expect attempt.refusals.has(reply)
  }

  for question, answer in plain.replies(revision) { expect run(edit registry, question) == answer }
}

// Returns a registry and a model that agree on the opening and a third profile.
pub fn both_opened(unit: Int) -> (Registry, Model) {
  var registry = Registry.new(), plain = Model { unit }
  propose_to_both(edit registry, edit plain, opening + [:profile(:r, -1)])
  expect registry.revision == 1
  (registry, plain)
}

// The largest unit takes a load to just under the limit, and a total beyond it.
pub table Scale | kilowatts: Int {
  kilowatt      | 1
  fraction      | 335
  megawatt      | 1000
  largest       | 142_857_142
}

test "the registry agrees with a plain model" (
  scale: Scale,
  proposals: List<(Step, Step?, Step?)>,
) {
  var (registry, plain) = both_opened(scale.kilowatts)
  for (first, second, third) in proposals {
    steps = [some(first), second, third].filter_map(step => step)
    propose_to_both(edit registry, edit plain, steps)
  }
}

test "every pair of moves gets the model's verdict" {
  var registry = Registry.new(), plain = Model {}
  propose_to_both(edit registry, edit plain, opening)

  places: List<BlockName?> = [none, :a, :b]
  var moves = List<Step>()
  for feeder in FeederName.all {
    for from in places { moves.append(places.map(to => Step.move(feeder, from, to))) }
  }

  for first in moves {
    for second in moves {
      var real = copy registry, modeled = copy plain
      propose_to_both(edit real, edit modeled, [first, second])
    }
  }
}

// Random edits are mostly refused, so this makes sure that each kind follows each other kind.
test "every pair of edits of any kinds gets the model's verdict" {
  (registry, plain) = both_opened(Scale.fraction.kilowatts)
  var steps: List<Step> = [:block(:a, :units(3), :units(3)), :block(:b, :units(0), :units(0))]
  steps.append([:remove_block(:a), :remove_block(:b)])
  steps.append([:move(:f, :a, none), :move(:g, :b, :a), :move(:h, none, :a), :move(:i, none, :b)])
  for feeder in [FeederName.f, :h, :i] {
    steps.append([:feeder(feeder, 0), :protect(feeder), :unprotect(feeder), :remove_feeder(feeder)])
  }

  for profile in ProfileName.all {
    steps.append([:profile(profile, -1), :load(:f, profile, 3), :remove_profile(profile)])
  }

  steps.append([
    :block(:a, :percent(:quarter), :percent(:third)),
    :block(:b, :percent(:third), :units(1)),
  ])

  steps.append([
    :override(:a, :p, :percent(:quarter), :units(1)),
    :override(:b, :q, :units(0), :units(0)),
    :override(:b, :s, :units(0), :percent(:whole)),
    :remove_override(:a, :p),
    :remove_override(:b, :s),
  ])

  steps.append([:profile_for(:s, Set.of([:f, :g, :i])), :feeder_for(:h, Set.of([:r, :p]))])
  steps.append([:merge(:h, :f), :merge(:f, :h), :merge(:g, :i), :merge(:i, :f), :merge(:h, :h)])

  for first in steps {
    for second in steps {
      var real = copy registry, modeled = copy plain
      propose_to_both(edit real, edit modeled, [first, second])
    }
  }
}
