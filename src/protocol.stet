// Turns a planner's line into a request. README.md describes the protocol.
import ./plan { Edit }
import ./queries { Query }
import ./registry { Proposal }
import ./values { Name }

pub const max_line_size = 4 << 20

pub type Request = propose(Proposal) | ask(Query)

pub type BadLine =
  | not_a_command
  | bad_edit(position: Int)  // The first edit on a line is at position 1.
  | bad_query

pub fn parse(line: [u8]) -> Request fails BadLine {
  text = line.utf8() else fail BadLine.not_a_command
  match text.words().first() else "" {
    "LIST" => :ask(parse_query(text) else fail BadLine.bad_query)
    "PROFILE" => :propose(parse_proposal(text))
    else => fail BadLine.not_a_command
  }
}

fn parse_query(text: Str) -> Query? {
  match text.words().list() {
    ["LIST", "PROFILES"] => :list_profiles
    else => none
  }
}

fn parse_proposal(text: Str) -> Proposal fails BadLine {
  var edits = List<Edit>()
  for part in text.split(';') {
    edits.push(parse_edit(part) else fail BadLine.bad_edit(edits.size + 1))
  }

  Proposal { edits }
}

fn parse_edit(text: Str) -> Edit? {
  match text.words().list() {
    ["PROFILE", name] => :add_profile(try Name.of(name))
    else => none
  }
}
