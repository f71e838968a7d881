// Why a request is refused, and how the planner is told.
import ./values { Name }

pub type Kind = profile

pub type Refusal = exists(Kind, Name) | too_many(Kind)

// The words that follow ERR in the reply.
pub fn Refusal.words(self) -> Text {
  match self {
    :exists(kind, name) => "exists {kind.name} {name}"
    :too_many(kind) => "too_many {kind.name}"
  }
}
