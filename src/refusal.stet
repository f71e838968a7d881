// Why a request is refused, and how the planner is told.
import ./values { Megawatts, Name, Place, format }

pub type Kind = block | feeder | profile

// Under this profile, this block would shed `total`, which isn't between `low` and `high`.
pub data Breach { block: Name, profile: Name, total: Megawatts, low: Megawatts, high: Megawatts }

pub type Refusal =
  | out_of_tolerance(Breach)
  | unknown(Kind, Name)
  | exists(Kind, Name)
  | too_many(Kind)
  | missing_load(feeder: Name, profile: Name)
  | misplaced(feeder: Name, actual: Place)  // The feeder isn't where the edit needs it to be.
  | not_empty(block: Name)
  | no_override(block: Name, profile: Name)
  | too_large(feeder: Name, profile: Name)  // A merge would take that load out of range.

// The words that follow ERR in the reply.
pub fn Refusal.words(self) -> Text {
  match self {
    :out_of_tolerance(Breach { block, profile, total, low, high }) =>
      "out_of_tolerance {block} {profile} {format(total)} {format(low)} {format(high)}"
    :unknown(kind, name) => "unknown {kind.name} {name}"
    :exists(kind, name) => "exists {kind.name} {name}"
    :too_many(kind) => "too_many {kind.name}"
    :missing_load(feeder, profile) => "missing_load {feeder} {profile}"
    :misplaced(feeder, actual) => "misplaced {feeder} {actual.words()}"
    :not_empty(block) => "not_empty {block}"
    :no_override(block, profile) => "no_override {block} {profile}"
    :too_large(feeder, profile) => "too_large {feeder} {profile}"
  }
}
