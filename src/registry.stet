// The authoritative plan. Only an accepted proposal can change it.
import bytes { Bytes }
import ./meaning { is_stopped_by, leads_to }
import ./plan { Edit, Plan }
import ./refusal { Refusal }
import ./shedding { has_breach, is_within_tolerance }

// The number of proposals that have been accepted.
pub type Revision = Int

pub type Registry { pub readonly plan: Plan, pub readonly revision: Revision }
  // Every block is within tolerance. This is also tested when an earlier build's snapshot is
  // loaded, so it calls the fast check, which is proved to agree with `is_within_tolerance`.
  claim shedding.find_breach(@plan) is none

// Nothing saves a Registry whole now. This remains so that older data opens, in
// `snapshot.read_whole`.
pub Registry is Bytes { is_saved = true }

pub fn Registry.new() -> Registry { Registry { plan: Plan.new(), revision: 0 } }

// Returns none unless the plan is within tolerance.
pub fn Registry.of(take plan: Plan, revision: Revision) -> Registry? {
  if shedding.find_breach(plan) is none { Registry { plan, revision } } else { none }
}

// Makes all of a proposal's edits or none, and returns the new revision. Only the plan that they
// end with has to be within tolerance, so that feeders can be swapped.
pub fn Registry.propose(edit self, edits: [Edit]) -> Revision fails Refusal {
  claim if succeeds { is_within_tolerance(@plan) }
  claim if succeeds { leads_to(old @plan, edits, @plan) }
  claim if fails { identical(self, old self) }

  // A proposal whose edits can all be made is accepted exactly when its plan is within tolerance.
  claim if (old @plan).after(edits) returns wanted {
    if is_within_tolerance(wanted) {
      succeeds
        and identical(@plan, wanted)
        and result == @revision
        and @revision == old @revision + 1
    } else {
      fails :out_of_tolerance(breach) and has_breach(wanted, breach)
    }
  } else {
    fails reason and is_stopped_by(old @plan, edits, reason)
  }

  draft = @plan.after(edits)
  if shedding.find_breach(draft) is some(breach) { fail Refusal.out_of_tolerance(breach) }

  @plan = draft
  @revision += 1
  @revision
}
