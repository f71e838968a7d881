// Crashes, power failures and bad disks, while several planners are waiting for their replies.
import tasks
import server/scenarios { DiskFault, power_loss, set_disk_fault, start, wait }
import ./model { Model, Step, opening }
import ./scenes { send, with_server }

with scenarios

// Each has several edits, so that half of one would show. The first two compete for h, the third
// breaks a tolerance only after the first, the fourth fits in any order, and the last merges away
// the feeder that the third moves, unless that's still protected.
const proposals: List<List<Step>> = [
  [:move(:h, none, :a), :load(:h, :p, 3)],
  [:protect(:h), :load(:h, :q, 4)],
  [:unprotect(:i), :move(:i, none, :a)],
  [:load(:g, :p, 3), :block(:b, :units(3), :units(2))],
  [:load(:i, :q, 1), :merge(:i, :f)],
]

const questions: List<Text> = ["LIST FEEDERS", "SHOW BLOCK a", "SHOW BLOCK b", "SHOW FEEDER h"]

// What the planners were told. A reply that never came is empty.
data Heard {
  verdicts: List<Text>,  // for each of the proposals
  answers: List<Text>,   // for each of the questions
}

fn open_registry() {
  expect send("opener", Model {}.attempt(opening).line) == "OK 1"
}

// Each proposal and question has a connection of its own, and they're sent `gap` apart.
fn send_everything(gap: Duration) -> Heard {
  lines = proposals.map(steps => Model {}.attempt(steps).line) + questions
  replies = tasks.map_index(lines.size, index => {
    wait(gap * index)
    send("planner {index}", lines[index])
  })

  Heard { verdicts: replies[..proposals.size], answers: replies[proposals.size..] }
}

// ## Judging what was heard

// The proposals in `accepted` were made in that order. `maps` starts with the opening, at
// revision 1.
data History { accepted: List<Size>, maps: List<Model> }

fn History.last_map(self) -> read Model { @maps[@accepted.size] }

// This history, and every longer one that the model allows.
fn History.with_sequels(self) -> List<History> {
  var histories: List<History> = [self]
  for index, steps in proposals {
    attempt = @last_map().attempt(steps)
    if @accepted.has(index) or not attempt.refusals.is_empty() { continue }
    longer = History { accepted: @accepted + [index], maps: @maps + [attempt.next] }
    histories.append(longer.with_sequels())
  }

  histories
}

fn History.explains_verdict(self, proposal: Size, reply: Str) -> Bool {
  if reply == "" or reply == "ERR outcome_unknown" { return true }
  if @accepted.find(proposal) is some(position) { return reply == "OK {position + 2}" }
  reply == "ERR unavailable"
    or @maps.any(map => map.attempt(proposals[proposal]).refusals.has(reply))
}

fn History.explains_answer(self, question: Str, reply: Str) -> Bool {
  reply == ""
    or reply == "ERR unavailable"
    or any index, map in @maps { map.replies(index + 1)[question] == reply }
}

// Expects one history to end in the map that the server now has, and to explain every reply. So an
// acknowledged proposal was kept, and no answer or refusal showed a map that has since been undone.
fn expect_one_history(heard: Heard) {
  served = questions.map(question => send("reader", question))
  opened = History { accepted: [], maps: [Model {}.attempt(opening).next] }
  possible = opened.with_sequels().filter(history => {
    last_replies = history.last_map().replies(history.maps.size)
    served == questions.map(question => last_replies[question])
  })

  expect not possible.is_empty()
  expect possible.any(
    history => (every index, reply in heard.verdicts { history.explains_verdict(index, reply) })
      and (every index, reply in heard.answers { history.explains_answer(questions[index], reply) })
  )
}

// ## The tests

test "with no faults, every planner is answered, and all of it survives a power failure" {
  with_server(() => {
    open_registry()
    heard = simulate(only: [], () => send_everything(0s))
    for reply in heard.verdicts + heard.answers {
      expect reply != "" and reply != "ERR unavailable" and reply != "ERR outcome_unknown"
    }

    power_loss()
    start([])
    expect_one_history(heard)
  })
}

test "whatever fails while several planners wait, all that they were told stays true" {
  with_server(() => {
    open_registry()
    heard = simulate(() => send_everything(0s))

    power_loss()
    start([])
    expect_one_history(heard)
  })
}

// The first proposal isn't synced yet when the rest arrive, and the power fails at various times
// after that. A slow sync holds up the whole server, so it takes a failing one to let a question
// by.
test "while syncs are slow or fail, nobody is shown a map that a power failure then undoes" {
  with_server(() => {
    open_registry()
    set_disk_fault(each(DiskFault.slow(1s), :error))
    cut_after = each(600ms, 1500ms, 2500ms)
    (heard, _) = tasks.all(
      () => send_everything(100ms),
      () => {
        wait(cut_after)
        power_loss()
      },
    )

    set_disk_fault(:ok)
    start([])
    expect_one_history(heard)
  })
}
