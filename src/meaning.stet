// What each edit means, as README.md gives it. The claims in plan.stet hold the code to these
// terms, so they call none of that code, and have their own copies of the quotas.
import ./figures { Figures }
import ./plan { Edit, Merger, Plan }
import ./refusal { Refusal }
import ./values { Load, Name, Place }

// It's none if the feeder isn't registered.
pub spec fn place_of(plan: Plan, feeder: Name) -> Place? { plan.feeders.get(feeder)?.place }

// It's none unless both names are registered.
pub spec fn load_of(plan: Plan, feeder: Name, profile: Name) -> Load? {
  (try plan.feeders.get(feeder)).loads.get(try plan.profiles.find(profile))
}

// It's none if the block has its ordinary figures under that profile.
pub spec fn override_of(plan: Plan, block: Name, profile: Name) -> Figures? {
  (try plan.overrides.get(block)).get(profile)
}

// The place that one end of a MOVE stands for.
spec fn place_for(block: Name?) -> Place {
  if block is some(name) { :block(name) } else { :spare }
}

spec fn has_feeders(plan: Plan, block: Name) -> Bool {
  any _, feeder in plan.feeders { feeder.place == :block(block) }
}

// Whether the two feeders' loads under that profile come to more than 1,000,000 MW either way.
spec fn is_too_large(plan: Plan, merger: Merger, profile: Name) -> Bool {
  load_of(plan, merger.feeder, profile) is some(first)
    and load_of(plan, merger.into, profile) is some(second)
    and (first.units + second.units).abs() > 1_000_000_000
}

// ## When an edit can be made

pub spec fn can_make(plan: Plan, step: Edit) -> Bool {
  match step {
    :add_profile(name, loads) => not plan.profiles.has(name)
      and plan.profiles.size < 300
      and (every feeder, _ in loads { plan.feeders.has(feeder) })
      and (every feeder, _ in plan.feeders { loads.has(feeder) })
    :add_feeder(name, loads) => not plan.feeders.has(name)
      and plan.feeders.size < 20_000
      and (every profile, _ in loads { plan.profiles.has(profile) })
      and (every profile in plan.profiles { loads.has(profile) })
    :set_load(feeder, profile, _) => plan.feeders.has(feeder) and plan.profiles.has(profile)
    :set_block(name, _) => plan.blocks.has(name) or plan.blocks.size < 500
    :set_override(block, profile, _) => plan.blocks.has(block) and plan.profiles.has(profile)
    :move(feeder, from, to) => place_of(plan, feeder) == place_for(from)
      and (if to is some(block) { plan.blocks.has(block) })
    :protect(feeder) | :remove_feeder(feeder) => place_of(plan, feeder) == :spare
    :unprotect(feeder) => place_of(plan, feeder) == :protected
    :remove_profile(name) => plan.profiles.has(name)
    :remove_block(name) => plan.blocks.has(name) and not has_feeders(plan, name)
    :remove_override(block, profile) => override_of(plan, block, profile) is not none
    :merge(merger) => plan.feeders.has(merger.feeder)
      and plan.feeders.has(merger.into)
      and place_of(plan, merger.feeder) != :protected
      and (every profile in plan.profiles { not is_too_large(plan, merger, profile) })
  }
}

// Whether this is a true reason to refuse the edit. An edit may have several.
pub spec fn is_cause(plan: Plan, step: Edit, reason: Refusal) -> Bool {
  match reason {
    :out_of_tolerance(_) => false  // Only the plan that a whole proposal ends with is held to that.
    // If neither of a merge's feeders is registered, the refusal names the first.
    :unknown(:feeder, name) => needs_feeder(step, name)
      and not plan.feeders.has(name)
      and (if step is :merge(merger) and name == merger.into { plan.feeders.has(merger.feeder) })
    :unknown(:profile, name) => needs_profile(step, name) and not plan.profiles.has(name)
    :unknown(:block, name) => needs_block(step, name) and not plan.blocks.has(name)
    :exists(:feeder, name) => step is :add_feeder(new, _) and new == name and plan.feeders.has(name)
    :exists(:profile, name) =>
      step is :add_profile(new, _) and new == name and plan.profiles.has(name)
    :exists(:block, _) => false  // BLOCK changes one that exists.
    :too_many(:feeder) => step is :add_feeder(_, _) and plan.feeders.size >= 20_000
    :too_many(:profile) => step is :add_profile(_, _) and plan.profiles.size >= 300
    :too_many(:block) =>
      step is :set_block(name, _) and not plan.blocks.has(name) and plan.blocks.size >= 500
    :missing_load(feeder, profile) => match step {
      :add_feeder(name, loads) =>
        name == feeder and plan.profiles.has(profile) and not loads.has(profile)
      :add_profile(name, loads) =>
        name == profile and plan.feeders.has(feeder) and not loads.has(feeder)
      else => false
    }
    :misplaced(feeder, actual) => place_of(plan, feeder) == actual and match step {
      :move(name, from, _) => name == feeder and actual != place_for(from)
      :protect(name) | :remove_feeder(name) => name == feeder and actual != :spare
      :unprotect(name) => name == feeder and actual != :protected
      :merge(merger) =>
        merger.feeder == feeder and actual == :protected and plan.feeders.has(merger.into)
      else => false
    }
    :not_empty(block) => step == :remove_block(block) and has_feeders(plan, block)
    // A name that isn't registered gets `unknown` instead.
    :no_override(block, profile) => step == :remove_override(block, profile)
      and plan.blocks.has(block)
      and plan.profiles.has(profile)
      and override_of(plan, block, profile) is none
    // It names the second feeder, and the earliest such profile.
    :too_large(feeder, profile) => step is :merge(merger)
      and merger.into == feeder
      and is_too_large(plan, merger, profile)
      and plan.profiles.find(profile) is some(at)
      and (every earlier in 0..at { not is_too_large(plan, merger, plan.profiles[earlier]) })
  }
}

spec fn needs_feeder(step: Edit, feeder: Name) -> Bool {
  match step {
    :add_profile(_, loads) => loads.has(feeder)
    :set_load(name, _, _) => name == feeder
    :merge(merger) => merger.feeder == feeder or merger.into == feeder
    :move(name, _, _) | :protect(name) | :unprotect(name) | :remove_feeder(name) => name == feeder
    else => false
  }
}

spec fn needs_profile(step: Edit, profile: Name) -> Bool {
  match step {
    :add_feeder(_, loads) => loads.has(profile)
    :set_load(_, name, _) | :remove_profile(name) => name == profile
    :set_override(_, name, _) | :remove_override(_, name) => name == profile
    else => false
  }
}

spec fn needs_block(step: Edit, block: Name) -> Bool {
  match step {
    :move(_, from, to) => from == block or to == block
    :remove_block(name) | :set_override(name, _, _) | :remove_override(name, _) => name == block
    else => false
  }
}

// ## What an edit does

// Whether `now` is the plan that the edit makes from `was`. This leaves nothing open, apart from
// the order of a Map's entries, since it gives every profile, place, load, block and override.
pub spec fn is_effect(was: Plan, step: Edit, now: Plan) -> Bool {
  opaque
  now.profiles == next_profiles(was.profiles, step)
    and (every feeder: Name {
      place_of(now, feeder) == next_place(place_of(was, feeder), step, feeder)
    })
    and (every feeder: Name {
      every profile: Name {
        load_of(now, feeder, profile) == next_load(was, step, feeder, profile)
      }
    })
    and (every block: Name {
      now.blocks.get(block) == next_block(was.blocks.get(block), step, block)
    })
    and (every block: Name {
      every profile: Name {
        override_of(now, block, profile)
          == next_override(override_of(was, block, profile), step, block, profile)
      }
    })
}

spec fn next_profiles(was: [Name], step: Edit) -> [Name] {
  match step {
    :add_profile(name, _) => was + [name]
    :remove_profile(name) if was.find(name) is some(index) => was.without(index)
    else => was
  }
}

spec fn next_place(was: Place?, step: Edit, feeder: Name) -> Place? {
  match step {
    :add_feeder(name, _) | :unprotect(name) if name == feeder => :spare
    :move(name, _, to) if name == feeder => place_for(to)
    :protect(name) if name == feeder => :protected
    :remove_feeder(name) if name == feeder => none
    :merge(merger) if merger.feeder == feeder => none
    else => was
  }
}

spec fn next_load(was: Plan, step: Edit, feeder: Name, profile: Name) -> Load? {
  match step {
    :add_profile(name, loads) if name == profile => loads.get(feeder)
    :add_feeder(name, loads) if name == feeder => loads.get(profile)
    :set_load(name, under, load) if name == feeder and under == profile => load
    :remove_profile(name) if name == profile => none
    :remove_feeder(name) if name == feeder => none
    :merge(merger) if merger.feeder == feeder => none
    :merge(merger) if merger.into == feeder =>
      Load.of((try load_of(was, merger.feeder, profile)) + (try load_of(was, feeder, profile)))
    else => load_of(was, feeder, profile)
  }
}

spec fn next_block(was: Figures?, step: Edit, block: Name) -> Figures? {
  match step {
    :set_block(name, figures) if name == block => figures
    :remove_block(name) if name == block => none
    else => was
  }
}

spec fn next_override(was: Figures?, step: Edit, block: Name, profile: Name) -> Figures? {
  match step {
    :set_override(name, under, figures) if name == block and under == profile => figures
    :remove_override(name, under) if name == block and under == profile => none
    :remove_block(name) if name == block => none
    :remove_profile(name) if name == profile => none
    else => was
  }
}

// ## What a list of edits does

// Whether the edits can all be made, one after another, and take the plan from `was` to `now`.
pub spec fn leads_to(was: Plan, edits: [Edit], now: Plan) -> Bool {
  last = edits.last() else return identical(was, now)
  any draft: Plan {
    leads_to(was, edits[..edits.size - 1], draft)
      and can_make(draft, last)
      and is_effect(draft, last, now)
  }
}

// Whether this is a true reason to refuse the first of the edits that can't be made.
pub spec fn is_stopped_by(was: Plan, edits: [Edit], reason: Refusal) -> Bool {
  any at in 0..edits.size {
    any draft: Plan {
      leads_to(was, edits[..at], draft)
        and not can_make(draft, edits[at])
        and is_cause(draft, edits[at], reason)
    }
  }
}
