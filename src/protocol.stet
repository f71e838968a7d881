// Turns a planner's line into a request. README.md describes the protocol.
import ./figures { Figure, Figures, Percent, Share }
import ./plan { Edit, Merger }
import ./queries { Query }
import ./values { Amount, Load, Megawatts, Name }

pub const max_line_size = 4 << 20

// Some edits look at every feeder, so this bounds how long one proposal can hold up the others.
const max_edits = 50_000

// Stands for no block in a MOVE. It isn't a Name.
const no_block = "-"

pub type Request = propose(List<Edit>) | ask(Query)

pub type BadLine =
  | not_a_command
  | bad_edit(position: Int)  // The first edit on a line is at position 1.
  | too_many_edits
  | bad_query

pub fn parse(line: [u8]) -> Request fails BadLine {
  text = line.utf8() else fail BadLine.not_a_command
  match text.words().first() else "" {
    "LIST" | "SHOW" => :ask(parse_query(text) else fail BadLine.bad_query)
    "PROFILE" | "FEEDER" | "LOAD" | "BLOCK" | "OVERRIDE" | "MOVE" | "PROTECT" | "UNPROTECT"
      | "MERGE" | "REMOVE" => :propose(parse_proposal(text))
    else => fail BadLine.not_a_command
  }
}

fn parse_query(text: Str) -> Query? {
  match text.words().list() {
    ["LIST", "PROFILES"] => :list_profiles
    ["LIST", "FEEDERS"] => :list_feeders
    ["LIST", "BLOCKS"] => :list_blocks
    ["LIST", "MARGINS"] => :list_margins
    ["SHOW", "PROFILE", name] => :show_profile(try Name.of(name))
    ["SHOW", "BLOCK", name] => :show_block(try Name.of(name))
    ["SHOW", "FEEDER", name] => :show_feeder(try Name.of(name))
    else => none
  }
}

fn parse_proposal(text: Str) -> List<Edit> fails BadLine {
  var edits = List<Edit>()
  for part in text.split(';') {
    if edits.size >= max_edits { fail BadLine.too_many_edits }
    edits.push(parse_edit(part) else fail BadLine.bad_edit(edits.size + 1))
  }

  edits
}

fn parse_edit(text: Str) -> Edit? {
  words = text.words().list()
  match words {
    ["PROFILE", name, ..] => :add_profile(try Name.of(name), try parse_loads(words[2..]))
    ["FEEDER", name, ..] => :add_feeder(try Name.of(name), try parse_loads(words[2..]))
    ["LOAD", feeder, profile, load] =>
      :set_load(try Name.of(feeder), try Name.of(profile), try parse_load(load))
    ["BLOCK", name, target, tolerance] =>
      :set_block(try Name.of(name), try parse_figures(target, tolerance))
    ["OVERRIDE", block, profile, target, tolerance] =>
      :set_override(try Name.of(block), try Name.of(profile), try parse_figures(target, tolerance))
    ["MOVE", feeder, from, to] => {
      if not [from, to].all(word => word == no_block or Name.of(word) is not none) { return none }
      :move(try Name.of(feeder), Name.of(from), Name.of(to))
    }
    ["PROTECT", feeder] => :protect(try Name.of(feeder))
    ["UNPROTECT", feeder] => :unprotect(try Name.of(feeder))
    ["MERGE", first, second] => {
      feeder = try Name.of(first)
      into = try Name.of(second)
      if feeder == into { return none }
      :merge(Merger { feeder, into })
    }
    ["REMOVE", "PROFILE", name] => :remove_profile(try Name.of(name))
    ["REMOVE", "FEEDER", name] => :remove_feeder(try Name.of(name))
    ["REMOVE", "BLOCK", name] => :remove_block(try Name.of(name))
    ["REMOVE", "OVERRIDE", block, profile] =>
      :remove_override(try Name.of(block), try Name.of(profile))
    else => none
  }
}

// Reads words such as `winter=12.5`, which must all have different names.
fn parse_loads(words: [Str]) -> Map<Name, Load>? {
  var loads = Map<Name, Load>()
  for word in words {
    (before, after) = word.cut('=')
    name = try Name.of(before)
    if loads.has(name) { return none }
    loads[name] = try parse_load(try after)
  }

  loads
}

fn parse_load(word: Str) -> Load? { Load.of(try Megawatts.read(word)) }

fn parse_figures(target: Str, tolerance: Str) -> Figures? {
  Figures { target: try parse_figure(target), tolerance: try parse_figure(tolerance) }
}

fn parse_figure(word: Str) -> Figure? {
  if word.strip_suffix("%") is some(number) {
    :share(try Share.of(try Percent.read(number)))
  } else {
    :megawatts(try Amount.of(try Megawatts.read(word)))
  }
}
