// Scripted planners work at once on the real server, over a simulated network and disk.
import fake_net
import system { FakeDisk, FakeEnv }
import test_peers { Client, with_peers }
import ./main
import ./model { Model, Step, opening }

// All that the planners have been told, which `always` checks after every step of a run.
shared port Heard = Replies { note_accepted, note_block, is_safe, accepted_count, is_one_history }

type Replies {
  accepted: Map<Int, List<Step>> = Map(),  // by revision
  shown_blocks: List<Text> = [],
}

fn Replies.note_accepted(edit self, revision: Int, take steps: List<Step>) {
  expect not @accepted.has(revision)
  @accepted[revision] = steps
}

fn Replies.note_block(edit self, take reply: Text) { @shown_blocks.push(reply) }

fn Replies.accepted_count(self) -> Int { @accepted.size }

// The map at each revision from 1, up to the first whose reply is still on its way. It's none if a
// proposal was accepted that the model refuses, as it does if any block is out of tolerance.
fn Replies.history(self) -> List<Model>? {
  var maps = List<Model>(), map = Model {}
  while @accepted.get(maps.size + 1) is some(steps) {
    attempt = map.attempt(steps)
    if not attempt.refusals.is_empty() { return none }
    map = attempt.next
    maps.push(map)
  }

  maps
}

fn Replies.is_safe(self) -> Bool {
  @history() is some(maps) and maps.all(map => map.breaches().is_empty())
}

// Whether no revision was skipped, and each block was shown as it really was at some revision.
fn Replies.is_one_history(self) -> Bool {
  maps = @history() else return false
  var true_replies = Set<Text>()
  for index, map in maps {
    for _, reply in map.replies(index + 1) {
      if reply.starts_with("OK") { _ = true_replies.add("{reply}\n") }
    }
  }

  maps.size == @accepted.size and @shown_blocks.all(reply => true_replies.has(reply))
}

with fake_net, Heard = Replies {}, Fs, Disk, FileInfo, FileControl = FakeDisk.new()

with Env = FakeEnv {
  arguments: ["--listen", "127.0.0.1:8090", "--data", "data"],
  trusts_arguments: true,
}

fn proposal_line(steps: [Step]) -> Text { "{Model {}.attempt(steps).line}\n" }

// The first script sets up the map. A second later, each of the others sends its proposal, all at
// the same moment, and a watcher asks about both blocks.
fn planners(scripts: [List<Step>]) -> List<Client> {
  var clients = List<Client>()
  for index, steps in scripts {
    dial = test_peers.Step { after_ms: if index == 0 { 1000 } else { 2000 }, action: :dial(8090) }
    clients.push(Client {
      name: "{index}",
      steps: [dial, test_peers.send(0, proposal_line(steps))],
    })
  }

  watch = test_peers.send(0, "SHOW BLOCK a\nSHOW BLOCK b\n")
  dial = test_peers.Step { after_ms: 2000, action: :dial(8090) }
  clients + [Client { name: "watcher", steps: [dial, watch, watch] }]
}

// Takes one whole reply, if it has arrived. A query's first line says how many follow.
fn take_reply(edit received: List<u8>) -> Text? {
  text = received.utf8_lossy()
  (first_line, _) = text.cut('\n')
  line_count = match first_line.words().list() {
    ["OK", _, count] => 1 + (count.to_int() else panic("no count in {first_line}"))
    else => 1
  }

  if text.count("\n") < line_count { return none }

  var reply = ""
  for _ in 0..line_count {
    reply.add("{(try test_peers.read_line(edit received)).utf8_lossy()}\n")
  }

  reply
}

// Runs the proposals at once, and returns the refusals.
fn race(proposals: [List<Step>]) -> List<Text> {
  scripts = [opening] + proposals
  var refusals = List<Text>(), blocks_shown = 0

  outcome = always(
    () => Heard.is_safe(),
    () => simulate(
      only: [],
      () => with_peers(
        10s,
        [],
        planners(scripts),
        (event, edit received) => {
          while take_reply(edit received) is some(reply) {
            match (event.peer.to_int(), reply.words().list()) {
              (none, _) => {
                blocks_shown += 1
                Heard.note_block(reply)
              }
              (some(index), ["OK", revision]) => Heard.note_accepted(
                revision.to_int() else panic("no revision in {reply}"),
                scripts[index],
              )
              else => refusals.push(reply.trim_end())
            }
          }

          []
        },
        () => main.main(),
      ),
    ),
  )

  expect outcome.unfinished_steps.is_empty()
  expect blocks_shown == 4 and Heard.accepted_count() + refusals.size == scripts.size
  expect Heard.is_one_history()
  refusals
}

test "of two moves that each fit alone but not together, exactly one is accepted" {
  refusals = race([[:unprotect(:i), :move(:i, none, :b)], [:move(:h, none, :b), :load(:h, :p, 1)]])
  expect refusals.size == 1 and refusals[0].starts_with("ERR out_of_tolerance b")
}

test "when planners reach for one feeder, to use it or to protect it, exactly one gets it" {
  refusals = race([[:move(:h, none, :a)], [:move(:h, none, :b)], [:protect(:h)]])
  expect refusals.size == 2 and refusals.all(reply => reply.starts_with("ERR misplaced h"))
}

test "swaps, new loads and new targets at once never leave a block out of tolerance" {
  _ = race([
    [:move(:f, :a, :b), :move(:g, :b, :a)],
    [:move(:g, :b, none), :move(:h, none, :b)],
    [:load(:f, :p, 4)],
    [:block(:b, :units(1), :units(0)), :load(:g, :p, 1), :load(:g, :q, 1)],
  ])
}

// Under p, b sheds 2 MW. That's within 1 MW of half the demand of 5 MW, but not of half of 8 MW.
test "of a new share and a rise in demand that don't fit together, exactly one is accepted" {
  refusals = race([[:override(:b, :p, :percent(:half), :units(1))], [:load(:i, :p, 4)]])
  expect refusals == ["ERR out_of_tolerance b p 2 3 5"]
}

test "an override that races with the renewal of its profile is never left on the wrong one" {
  _ = race([
    [:override(:a, :q, :percent(:quarter), :units(2))],
    [:remove_profile(:p), :profile(:p, 1)],
    [:override(:b, :p, :units(0), :percent(:whole))],
  ])
}

// Each order leaves other loads in block a, and the watcher may only be shown true ones.
test "a merge that races with changes to its loads adds them as they then are" {
  refusals = race([[:merge(:h, :f)], [:load(:f, :p, 0)], [:load(:h, :q, 2)]])
  expect refusals == [] or refusals == ["ERR unknown feeder h"]
}

test "when planners reach for one feeder, to merge it or to protect it, exactly one gets it" {
  refusals = race([[:merge(:h, :f)], [:merge(:h, :i)], [:protect(:h)]])
  expect refusals == ["ERR unknown feeder h", "ERR unknown feeder h"]
    or refusals == ["ERR misplaced h protected", "ERR misplaced h protected"]
}
