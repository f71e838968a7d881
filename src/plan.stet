// A shedding plan, and the edits that planners can make to it.
import bytes { Bytes }
import ./refusal { Refusal }
import ./values { Name }

// Quotas, which bound the server's memory and the time that one proposal takes.
pub const max_profiles = 300

pub type Plan { pub readonly profiles: List<Name> = [] }

pub type Edit = add_profile(Name)

pub Plan is Bytes
pub Edit is Bytes

pub fn Plan.new() -> Plan { Plan {} }

// Returns the plan that results from making the edits in order.
pub fn Plan.after(self, edits: [Edit]) -> Plan fails Refusal {
  var draft = copy self
  for step in edits { draft.apply(step) }
  draft
}

fn Plan.apply(edit self, step: Edit) fails Refusal {
  match step {
    :add_profile(name) => @add_profile(name)
  }
}

fn Plan.add_profile(edit self, name: Name) fails Refusal {
  if @profiles.has(name) { fail Refusal.exists(:profile, name) }
  if @profiles.size >= max_profiles { fail Refusal.too_many(:profile) }
  @profiles.push(name)
}
