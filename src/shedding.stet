// What each block sheds, and whether that's close enough to its target.
import ./figures { Figures, allows, is_band }
import ./meaning { load_of, override_of, place_of }
import ./plan { Feeder, Plan, max_feeders }
import ./refusal { Breach }
import ./values { Load, Megawatts, Name }

// The largest Load either way, and so the largest demand. No block's total is larger than that.
const max_load_kilowatts = 1_000_000_000
const max_demand_kilowatts = max_feeders * max_load_kilowatts

// A block's total, its low or its high. A high reaches up to twice the largest demand.
pub type BlockPower = Megawatts where -40_000_000_000 <= it <= 40_000_000_000

// What one block sheds under one profile, and the least and the most that it may shed there.
pub data Standing { total: BlockPower, low: BlockPower, high: BlockPower }

// ## The rule, as SPEC.md and README.md give it
// These count in kilowatts, and share no code with the functions that they judge.

spec fn kilowatts_shed(plan: Plan, block: Name, profile: Int) -> Int {
  plan.feeders.values().sum(feeder => contribution(feeder, block, profile))
}

spec fn contribution(feeder: Feeder, block: Name, profile: Int) -> Int {
  if feeder.place == :block(block) and feeder.loads.get(profile) is some(load) {
    load.units
  } else {
    0
  }
}

// Every feeder counts, wherever it is.
pub spec fn kilowatts_demanded(plan: Plan, profile: Int) -> Int {
  plan.feeders.values().sum(feeder => kilowatts_drawn(feeder, profile))
}

spec fn kilowatts_drawn(feeder: Feeder, profile: Int) -> Int {
  if feeder.loads.get(profile) is some(load) { load.units } else { 0 }
}

spec fn in_force(plan: Plan, block: Name, ordinary: Figures, profile: Name) -> Figures {
  override_of(plan, block, profile) else ordinary
}

pub spec fn is_within_tolerance(plan: Plan) -> Bool {
  every name, ordinary in plan.blocks {
    every profile in 0..plan.profiles.size {
      allows(
        in_force(plan, name, ordinary, plan.profiles[profile]),
        kilowatts_demanded(plan, profile),
        kilowatts_shed(plan, name, profile),
      )
    }
  }
}

// The rule counts profiles by position, and edits give loads by name. These are the same loads.
pub proof fn sheds_the_named_loads(plan: Plan, block: Name, profile: Int) {
  require 0 <= profile < plan.profiles.size

  claim kilowatts_shed(plan, block, profile) == plan.feeders.entry_list()
    .sum(entry => named_contribution(plan, entry.key, block, plan.profiles[profile]))
}

spec fn named_contribution(plan: Plan, feeder: Name, block: Name, profile: Name) -> Int {
  if place_of(plan, feeder) == :block(block) and load_of(plan, feeder, profile) is some(load) {
    load.units
  } else {
    0
  }
}

// Whether these are the block's true total, low and high under that profile.
spec fn is_standing(
  plan: Plan,
  block: Name,
  profile: Int,
  total: Megawatts,
  low: Megawatts,
  high: Megawatts,
) -> Bool {
  plan.blocks.get(block) is some(ordinary)
    and plan.profiles.get(profile) is some(name)
    and total.units == kilowatts_shed(plan, block, profile)
    and is_band(
      in_force(plan, block, ordinary, name),
      kilowatts_demanded(plan, profile),
      low.units,
      high.units,
    )
}

// How far inside its band the total is, from the nearer end.
spec fn distance(standing: Standing) -> Int {
  above_low = standing.total.units - standing.low.units
  below_high = standing.high.units - standing.total.units
  if above_low < below_high { above_low } else { below_high }
}

// Whether the plan has this breach, with these very figures.
pub spec fn has_breach(plan: Plan, breach: Breach) -> Bool {
  not (breach.low <= breach.total <= breach.high) and any profile in 0..plan.profiles.size {
    plan.profiles[profile] == breach.profile
      and is_standing(plan, breach.block, profile, breach.total, breach.low, breach.high)
  }
}

// ## The code

// Returns what the block sheds under each profile, in the order of the plan's profiles.
pub fn totals(plan: Plan, block: Name) -> List<Megawatts> {
  claim result.size == plan.profiles.size
  claim every profile in 0..result.size {
    result[profile].units == kilowatts_shed(plan, block, profile)
  }

  var sums = List.filled(plan.profiles.size, Megawatts(0))
  for _, feeder in plan.feeders {
    if not feeder.is_in(block) { continue }
    for profile, load in feeder.loads { sums[profile] += load }
  }

  sums
}

// Returns every block's `totals` from one pass over the feeders, however many blocks there are.
fn totals_by_block(plan: Plan) -> Map<Name, List<Megawatts>> {
  claim every block, _ in plan.blocks { result.has(block) }
  claim every _, sums in result { sums.size == plan.profiles.size }
  claim every block, sums in result {
    every profile in 0..sums.size {
      sums[profile].units == kilowatts_shed(plan, block, profile)
        and sums[profile].units.abs() <= max_demand_kilowatts
    }
  }

  var by_block = Map<Name, List<Megawatts>>()
  for name, _ in plan.blocks {
    invariant every block, _ in plan.blocks { _rest.has(block) or by_block.has(block) }
    invariant every _, sums in by_block {
      sums.size == plan.profiles.size and every total in sums { total.units == 0 }
    }

    by_block[name] = List.filled(plan.profiles.size, Megawatts(0))
  }

  for done in 0..plan.feeders.size {
    invariant every block, _ in plan.blocks { by_block.has(block) }
    invariant every _, sums in by_block { sums.size == plan.profiles.size }
    invariant every block, sums in by_block {
      every profile in 0..sums.size {
        sums[profile].units
          == plan.feeders.values()[..done].sum(feeder => contribution(feeder, block, profile))
      }
    }

    // No total can overflow.
    invariant every _, sums in by_block {
      every profile in 0..sums.size { sums[profile].units.abs() <= done * max_load_kilowatts }
    }

    feeder = plan.feeders.value_at(done)
    if feeder.place is :block(name) { add_loads(edit by_block[name], feeder.loads) }
  }

  by_block
}

// Returns the demand under each profile, in the order of the plan's profiles.
pub fn demands(plan: Plan) -> List<Megawatts> {
  claim result.size == plan.profiles.size
  claim every profile in 0..result.size {
    result[profile].units == kilowatts_demanded(plan, profile)
      and result[profile].units.abs() <= max_demand_kilowatts
  }

  var sums = List.filled(plan.profiles.size, Megawatts(0))
  for done in 0..plan.feeders.size {
    invariant every profile in 0..sums.size {
      sums[profile].units
        == plan.feeders.values()[..done].sum(feeder => kilowatts_drawn(feeder, profile))
    }

    add_loads(edit sums, plan.feeders.value_at(done).loads)
  }

  sums
}

fn add_loads(edit sums: List<Megawatts>, loads: [Load]) {
  require sums.size == loads.size
  proved require every total in sums { total.units.abs() <= 1 << 60 }
  claim sums.size == loads.size
  claim every profile in 0..sums.size {
    sums[profile].units == (old sums)[profile].units + loads[profile].units
  }

  for profile, load in loads { sums[profile] += load }
}

// Returns each block's standing under each profile, in the order of the plan's profiles. Verdicts
// and answers both come from here, so planners are shown the limits that they're held to.
pub fn standings_by_block(plan: Plan) -> Map<Name, List<Standing>> {
  claim every block, _ in plan.blocks { result.has(block) }
  claim every block, standings in result {
    plan.blocks.has(block) and standings.size == plan.profiles.size
  }

  claim every block, standings in result {
    every profile in 0..standings.size {
      Standing { total, low, high } = standings[profile]
      is_standing(plan, block, profile, total, low, high)
    }
  }

  sums = totals_by_block(plan)

  // Demand takes a second pass over every load, and no band depends on it unless there's a share.
  demand = if plan.has_shares() {
    demands(plan)
  } else {
    List.filled(plan.profiles.size, Megawatts(0))
  }

  var by_block = Map<Name, List<Standing>>()
  for name, _ in plan.blocks {
    by_block[name] = standings_of(sums[name], plan.figures_in_force(name), demand)
  }

  by_block
}

fn standings_of(sums: [Megawatts], figures: [Figures], demand: [Megawatts]) -> List<Standing> {
  require figures.size == sums.size and demand.size == sums.size
  proved require every total in sums { total.units.abs() <= max_demand_kilowatts }
  proved require every total in demand { total.units.abs() <= max_demand_kilowatts }

  List.filled_by(sums.size, profile => {
    (low, high) = figures[profile].band(demand[profile])
    Standing { total: sums[profile], low, high }
  })
}

// Returns a block and profile that are out of tolerance, or none if there aren't any.
pub fn find_breach(plan: Plan) -> Breach? {
  claim (result is none) == is_within_tolerance(plan)
  claim if result is some(breach) { has_breach(plan, breach) }

  by_block = standings_by_block(plan)
  for block, standings in by_block {
    invariant every name, done in by_block {
      _rest.has(name) or every standing in done { standing.low <= standing.total <= standing.high }
    }

    for index, standing in standings {
      Standing { total, low, high } = standing
      if total < low or total > high {
        return Breach { block, profile: plan.profiles[index], total, low, high }
      }
    }
  }

  prove every name, _ in plan.blocks {
    every profile in 0..plan.profiles.size {
      Standing { total, low, high } = by_block[name][profile]
      low <= total <= high and is_standing(plan, name, profile, total, low, high)
    }
  }

  none
}

// How near the total is to its low or its high.
pub fn Standing.margin(self) -> Megawatts {
  claim result.units == distance(self)

  min(@total - @low, @high - @total)
}

// Returns the position of the standing with the least margin, which is the first in a tie.
pub fn tightest(standings: [Standing]) -> Size? {
  claim (result is none) == standings.is_empty()
  claim if result is some(index) {
    index < standings.size
      and (every other in standings { distance(standings[index]) <= distance(other) })
      and (every earlier in 0..index { distance(standings[index]) < distance(standings[earlier]) })
  }

  standings.find_min_by(standing => standing.margin())
}
