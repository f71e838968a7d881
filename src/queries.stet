// The questions that planners can ask, and their replies.
import ./figures { Figures }
import ./plan { Plan }
import ./refusal { Refusal }
import ./registry { Registry }
import ./shedding { Standing }
import ./values { Name, format }

pub type Query =
  | list_profiles
  | list_feeders
  | list_blocks
  | list_margins
  | show_profile(Name)
  | show_feeder(Name)
  | show_block(Name)

// A query, as it's sent to the engine. `room` is the size of the longest reply that the planner's
// connection has memory for.
pub data Lookup { query: Query, room: Int }

pub type LookupResult = reply(Text) | needs_room(Size)

pub fn look_up(registry: Registry, lookup: Lookup) -> LookupResult {
  text = reply(registry, lookup.query)
  if text.size <= lookup.room { :reply(text) } else { :needs_room(text.size) }
}

// Returns the whole reply. Unless it's refused, that's `OK revision count` and that many lines.
pub fn reply(registry: Registry, query: Query) -> Text {
  lines = reply_lines(registry.plan, query) catch reason { return "ERR {reason.words()}\n" }
  var text = "OK {registry.revision} {lines.size}\n"
  for line in lines { text.add("{line}\n") }
  text
}

fn reply_lines(plan: Plan, query: Query) -> List<Text> fails Refusal {
  match query {
    :list_profiles => plan.profiles.map(name => "{name}")
    :list_feeders => plan.feeders.map((name, feeder) => "{name} {feeder.place.words()}").sorted()
    :list_blocks =>
      plan.blocks.map((name, figures) => "{name} {describe_figures(figures)}").sorted()
    :list_margins => describe_margins(plan)
    :show_profile(name) => describe_profile(plan, name)
    :show_feeder(name) => describe_feeder(plan, name)
    :show_block(name) => describe_block(plan, name)
  }
}

fn describe_margins(plan: Plan) -> List<Text> {
  var lines = List<Text>()
  for block, standings in shedding.standings_by_block(plan) {
    index = shedding.tightest(standings) else continue  // There are no profiles.
    lines.push("{block} {plan.profiles[index]} {format(standings[index].margin())}")
  }

  lines.sorted()
}

fn describe_profile(plan: Plan, name: Name) -> List<Text> fails Refusal {
  index = plan.profile_index(name)
  var blocks = List<Text>()
  for block, standings in shedding.standings_by_block(plan) {
    Standing { total, low, high } = standings[index]
    blocks.push("block {block} sheds {format(total)} low {format(low)} high {format(high)}")
  }

  lines: List<Text> = ["demand {format(shedding.demands(plan)[index])}"]
  lines + blocks.sorted()
}

fn describe_feeder(plan: Plan, name: Name) -> List<Text> fails Refusal {
  feeder = plan.feeder(name)
  var lines: List<Text> = [feeder.place.words()]
  for index, profile in plan.profiles { lines.push("load {profile} {format(feeder.loads[index])}") }

  lines
}

fn describe_block(plan: Plan, name: Name) -> List<Text> fails Refusal {
  var lines: List<Text> = [describe_figures(plan.ordinary_figures(name))]
  for index, total in shedding.totals(plan, name) {
    lines.push("sheds {plan.profiles[index]} {format(total)}")
  }

  for profile in plan.profiles {
    if plan.override(name, profile) is some(figures) {
      lines.push("override {profile} {describe_figures(figures)}")
    }
  }

  var members = List<Text>()
  for feeder_name, feeder in plan.feeders {
    if feeder.is_in(name) { members.push("feeder {feeder_name}") }
  }

  lines + members.sorted()
}

fn describe_figures(figures: Figures) -> Text {
  "target {figures.target.words()} tolerance {figures.tolerance.words()}"
}
