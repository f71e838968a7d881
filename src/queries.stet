// The questions that planners can ask, and their replies.
import ./plan { Plan }
import ./registry { Registry }

pub type Query = list_profiles

// Returns the whole reply: `OK revision count`, and then that many lines.
pub fn reply(registry: Registry, query: Query) -> Text {
  lines = answer(registry.plan, query)
  var text = "OK {registry.revision} {lines.size}\n"
  for line in lines { text.add("{line}\n") }
  text
}

fn answer(plan: Plan, query: Query) -> List<Text> {
  match query {
    :list_profiles => plan.profiles.map(name => "{name}")
  }
}
