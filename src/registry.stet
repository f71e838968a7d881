// The authoritative plan. Only an accepted proposal can change it.
import bytes { Bytes }
import ./plan { Edit, Plan }
import ./refusal { Refusal }
import ./shedding

// The number of proposals that have been accepted.
pub type Revision = Int

pub type Registry { pub readonly plan: Plan, pub readonly revision: Revision }

// Edits that are accepted or refused together.
pub data Proposal { edits: List<Edit> }

pub Registry is Bytes
pub Proposal is Bytes

pub fn Registry.new() -> Registry { Registry { plan: Plan.new(), revision: 0 } }

// Makes all of the proposal's edits or none, and returns the new revision. Only the plan that they
// end with has to be within tolerance, so that feeders can be swapped.
pub fn Registry.propose(edit self, proposal: Proposal) -> Revision fails Refusal {
  draft = @plan.after(proposal.edits)
  if shedding.find_breach(draft) is some(breach) { fail Refusal.out_of_tolerance(breach) }

  @plan = draft
  @revision += 1
  @revision
}
