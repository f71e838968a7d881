// What each block sheds, and whether that's close enough to its target.
import ./plan { Plan }
import ./refusal { Breach }
import ./values { Megawatts, Name }

// Returns what the block sheds under each profile, in the order of the plan's profiles.
pub fn totals(plan: Plan, block: Name) -> List<Megawatts> {
  var sums = List.filled(plan.profiles.size, Megawatts(0))
  for _, feeder in plan.feeders {
    if not feeder.is_in(block) { continue }
    for profile, load in feeder.loads { sums[profile] += load }
  }

  sums
}

// Returns a block and profile that are out of tolerance, or none if there aren't any.
pub fn find_breach(plan: Plan) -> Breach? {
  for name, block in plan.blocks {
    low = block.target - block.tolerance
    high = block.target + block.tolerance
    for index, total in totals(plan, name) {
      if total < low or total > high {
        return Breach { block: name, profile: plan.profiles[index], total, low, high }
      }
    }
  }

  none
}
