// Proposals that have to wait for a snapshot.
import tasks
import server/scenarios { count_files_containing, power_loss, set_disk_fault, start, wait }
import ./scenes { send, with_server }

with scenarios

// It counts as 2.5 s of work, so a snapshot is due after it. Only a log holds the name that it
// uses.
fn slow_line(name: Str) -> Text {
  List.filled(250, "PROFILE {name}; REMOVE PROFILE {name}").join(";")
}

test "the log never holds more than one slow proposal, however many planners send one" {
  with_server(() => {
    names = ["brief_a", "brief_b", "brief_c", "brief_d"]
    replies = simulate(only: [], () => tasks.map(names, name => send(name, slow_line(name))))
    expect replies.sorted() == ["OK 1", "OK 2", "OK 3", "OK 4"]
    expect names.count(name => count_files_containing(name) > 0) <= 1
  })
}

test "a refused proposal counts too, and so does one from before a restart" {
  with_server(() => {
    expect send("ann", "{slow_line("brief")}; PROTECT nobody") == "ERR unknown feeder nobody"
    power_loss()
    start([])
    expect send("bo", "FEEDER mill") == "OK 1"
    expect count_files_containing("brief") == 0
  })
}

test "whatever fails while planners wait for a snapshot, each proposal is made at most once" {
  with_server(() => {
    expect send("first", slow_line("brief")) == "OK 1"
    names = ["ann", "bo"]
    replies = simulate(() => tasks.map(names, name => send(name, "FEEDER {name}")))

    power_loss()
    start([])
    listing = send("reader", "LIST FEEDERS")
    kept = names.filter(name => listing.contains("{name} spare"))
    expect listing.starts_with("OK {1 + kept.size} {kept.size}")
    for index, name in names {
      match replies[index] {
        "OK 2" | "OK 3" => expect kept.has(name)
        "ERR unavailable" => expect not kept.has(name)
        "ERR outcome_unknown" | "" => {}
        else => panic("unexpected reply: {replies[index]}")
      }
    }
  })
}

test "a full disk turns away a proposal that waits for a snapshot, until there's room again" {
  with_server(() => {
    expect send("ann", slow_line("brief_a")) == "OK 1"
    expect send("ann", slow_line("brief_b")) == "OK 2"
    set_disk_fault(:full)
    expect send("ann", "FEEDER mill") == "ERR unavailable"

    set_disk_fault(:ok)
    wait(10s)
    expect send("ann", slow_line("brief_c")) == "OK 3"
    expect send("ann", "FEEDER mill") == "OK 4"
    expect count_files_containing("brief_") == 0
  })
}
