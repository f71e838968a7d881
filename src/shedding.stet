// What each block sheds, and whether that's close enough to its target.
import ./meaning { load_of, place_of }
import ./plan { Feeder, Plan }
import ./refusal { Breach }
import ./values { Megawatts, Name }

// ## The rule, as the spec gives it
// These count in kilowatts, and share no code with the functions that they judge.

spec fn kilowatts_shed(plan: Plan, block: Name, profile: Int) -> Int {
  plan.feeders.values().sum(feeder => share(feeder, block, profile))
}

spec fn share(feeder: Feeder, block: Name, profile: Int) -> Int {
  if feeder.place == :block(block) and feeder.loads.get(profile) is some(load) {
    load.units
  } else {
    0
  }
}

pub spec fn is_within_tolerance(plan: Plan) -> Bool {
  every name, block in plan.blocks {
    every profile in 0..plan.profiles.size {
      -block.tolerance.units
        <= kilowatts_shed(plan, name, profile) - block.target.units
        <= block.tolerance.units
    }
  }
}

// The rule counts profiles by position, and edits give loads by name. These are the same loads.
pub proof fn sheds_the_named_loads(plan: Plan, block: Name, profile: Int) {
  require 0 <= profile < plan.profiles.size

  claim kilowatts_shed(plan, block, profile) == plan.feeders.entry_list()
    .sum(entry => named_share(plan, entry.key, block, plan.profiles[profile]))
}

spec fn named_share(plan: Plan, feeder: Name, block: Name, profile: Name) -> Int {
  if place_of(plan, feeder) == :block(block) and load_of(plan, feeder, profile) is some(load) {
    load.units
  } else {
    0
  }
}

// Whether the plan has this breach, with these very figures.
pub spec fn has_breach(plan: Plan, breach: Breach) -> Bool {
  plan.blocks.get(breach.block) is some(block)
    and breach.low.units == block.target.units - block.tolerance.units
    and breach.high.units == block.target.units + block.tolerance.units
    and not (breach.low <= breach.total <= breach.high)
    and any profile in 0..plan.profiles.size {
      plan.profiles[profile] == breach.profile
        and breach.total.units == kilowatts_shed(plan, breach.block, profile)
    }
}

// ## The code

// Returns what the block sheds under each profile, in the order of the plan's profiles.
pub fn totals(plan: Plan, block: Name) -> List<Megawatts> {
  claim result.size == plan.profiles.size
  claim every profile in 0..result.size {
    result[profile].units == kilowatts_shed(plan, block, profile)
  }

  var sums = List.filled(plan.profiles.size, Megawatts(0))
  for _, feeder in plan.feeders {
    if not feeder.is_in(block) { continue }
    for profile, load in feeder.loads { sums[profile] += load }
  }

  sums
}

// Returns a block and profile that are out of tolerance, or none if there aren't any.
pub fn find_breach(plan: Plan) -> Breach? {
  claim (result is none) == is_within_tolerance(plan)
  claim if result is some(breach) { has_breach(plan, breach) }

  for name, block in plan.blocks {
    low = block.target - block.tolerance
    high = block.target + block.tolerance
    for index, total in totals(plan, name) {
      if total < low or total > high {
        return Breach { block: name, profile: plan.profiles[index], total, low, high }
      }
    }
  }

  none
}
