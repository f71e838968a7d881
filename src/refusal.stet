// Why a request is refused, and how the planner is told.
import ./values { Name, Place }

pub type Kind = block | feeder | profile

pub type Refusal =
  | unknown(Kind, Name)
  | exists(Kind, Name)
  | too_many(Kind)
  | missing_load(feeder: Name, profile: Name)
  | misplaced(feeder: Name, actual: Place)  // The feeder isn't where the edit needs it to be.

// The words that follow ERR in the reply.
pub fn Refusal.words(self) -> Text {
  match self {
    :unknown(kind, name) => "unknown {kind.name} {name}"
    :exists(kind, name) => "exists {kind.name} {name}"
    :too_many(kind) => "too_many {kind.name}"
    :missing_load(feeder, profile) => "missing_load {feeder} {profile}"
    :misplaced(feeder, actual) => "misplaced {feeder} {actual.words()}"
  }
}
