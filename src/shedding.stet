// What each block sheds.
import ./plan { Plan }
import ./values { Megawatts, Name }

// Returns what the block sheds under each profile, in the order of the plan's profiles.
pub fn totals(plan: Plan, block: Name) -> List<Megawatts> {
  var sums = List.filled(plan.profiles.size, Megawatts(0))
  for _, feeder in plan.feeders {
    if not feeder.is_in(block) { continue }
    for profile, load in feeder.loads { sums[profile] += load }
  }

  sums
}
