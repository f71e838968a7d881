// Estimates how long a start after a kill would spend on a logged proposal. The engine's rules
// can't read a clock, so these figures were measured. slow/replay_time.py shows if one is far too
// low.
import ./plan { Edit, Plan }

// The *work* of running these edits on that plan. A refused proposal is logged and run again too.
pub fn work(plan: Plan, edits: [Edit]) -> Duration {
  // Every proposal copies and checks the whole plan.
  var total = 1us * plan.feeders.size / 5 + 1us * plan.feeders.size * plan.profiles.size / 150
  for _, by_profile in plan.overrides { total += 1us * by_profile.size / 4 }

  for step in edits { total += edit_work(step) }
  total
}

// These are for a full registry, since the edits before this one may have filled it.
fn edit_work(step: Edit) -> Duration {
  match step {
    :add_profile(_, loads) | :add_feeder(_, loads) => 2us + 1us * loads.size
    :remove_profile(_) => 10ms
    :remove_block(_) => 250us
    :set_load(_, _, _) | :set_override(_, _, _) | :remove_override(_, _) | :merge(_) => 5us
    :set_block(_, _) | :move(_, _, _) | :protect(_) | :unprotect(_) | :remove_feeder(_) => 2us
  }
}
