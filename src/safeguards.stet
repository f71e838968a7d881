// The rules on protection and overrides, in their own words. The code is proved to do just what
// meaning.stet says, so a mistake that both share would go unseen. These show that what it says
// can't do the harm that planners fear most. The rules on merges are claims of `Plan.merge`.
import ./meaning { can_make, is_effect, leads_to, override_of, place_of }
import ./plan { Edit, Plan }
import ./values { Name }

// ## Protection

spec fn unprotects(step: Edit, feeder: Name) -> Bool { step is :unprotect(name) and name == feeder }

// Whatever else the edits say, a protected feeder stays registered, protected and so out of every
// block, unless one of them unprotects that very feeder.
pub proof fn protection_lasts(was: Plan, edits: [Edit], now: Plan, feeder: Name) {
  require leads_to(was, edits, now)
  require place_of(was, feeder) == :protected
  require not edits.any(step => unprotects(step, feeder))

  claim place_of(now, feeder) == :protected

  if edits.is_empty() { return }
  earlier = edits[..edits.size - 1]
  prove every draft: Plan {
    if leads_to(was, earlier, draft) { place_of(draft, feeder) == :protected }
  } by {
    protection_lasts(was, earlier, draft, feeder)
  }
}

// That goes for one that the edits protect, too. Only a later UNPROTECT undoes it.
pub proof fn new_protection_lasts(was: Plan, edits: [Edit], now: Plan, feeder: Name, at: Int) {
  require leads_to(was, edits, now)
  require 0 <= at < edits.size and edits[at] == :protect(feeder)
  require every later in at + 1..edits.size { not unprotects(edits[later], feeder) }

  claim place_of(now, feeder) == :protected

  earlier = edits[..edits.size - 1]
  if at == earlier.size { return }
  prove every draft: Plan {
    if leads_to(was, earlier, draft) { place_of(draft, feeder) == :protected }
  } by {
    new_protection_lasts(was, earlier, draft, feeder, at)
  }
}

// ## Overrides

// Whether the edit sets or removes that very override, or removes its block or its profile.
spec fn may_change_override(step: Edit, block: Name, profile: Name) -> Bool {
  match step {
    :set_override(name, under, _) | :remove_override(name, under) =>
      name == block and under == profile
    :remove_block(name) => name == block
    :remove_profile(name) => name == profile
    else => false
  }
}

// Without such an edit, a block's override under a profile stays as it was, or stays absent.
pub proof fn override_stays(was: Plan, edits: [Edit], now: Plan, block: Name, profile: Name) {
  require leads_to(was, edits, now)
  require not edits.any(step => may_change_override(step, block, profile))

  claim override_of(now, block, profile) == override_of(was, block, profile)

  if edits.is_empty() { return }
  earlier = edits[..edits.size - 1]
  prove every draft: Plan {
    if leads_to(was, earlier, draft) {
      override_of(draft, block, profile) == override_of(was, block, profile)
    }
  } by {
    override_stays(was, earlier, draft, block, profile)
  }
}

// A block or a profile starts with no overrides, whatever had its name before.
pub proof fn new_name_has_no_overrides(was: Plan, step: Edit, now: Plan) {
  require can_make(was, step) and is_effect(was, step, now)

  claim if step is :set_block(name, _) and not was.blocks.has(name) {
    every profile: Name { override_of(now, name, profile) is none }
  }

  claim if step is :add_profile(name, _) {
    every block: Name { override_of(now, block, name) is none }
  }
}
