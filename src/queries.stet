// The questions that planners can ask, and their replies.
import ./plan { Plan }
import ./refusal { Refusal }
import ./registry { Registry }
import ./values { Name, format }

pub type Query = list_profiles | list_feeders | show_feeder(Name)

// Returns the whole reply. Unless it's refused, that's `OK revision count` and that many lines.
pub fn reply(registry: Registry, query: Query) -> Text {
  lines = answer(registry.plan, query) catch reason { return "ERR {reason.words()}\n" }
  var text = "OK {registry.revision} {lines.size}\n"
  for line in lines { text.add("{line}\n") }
  text
}

fn answer(plan: Plan, query: Query) -> List<Text> fails Refusal {
  match query {
    :list_profiles => plan.profiles.map(name => "{name}")
    :list_feeders => plan.feeders.keys().sorted().map(name => "{name}")
    :show_feeder(name) => describe_feeder(plan, name)
  }
}

fn describe_feeder(plan: Plan, name: Name) -> List<Text> fails Refusal {
  feeder = plan.feeder(name)
  var lines = List<Text>()
  for index, profile in plan.profiles { lines.push("load {profile} {format(feeder.loads[index])}") }

  lines
}
