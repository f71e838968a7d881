// Crashes, bad disks and stops, with the real main on a simulated network, disk and clock.
import tasks
import server/scenarios {
  DiskFault, checkpoint, kill, power_loss, send_sigterm, set_disk_fault, start, start_build, wait,
}
import ./helpers { grid, registry_with, run }
import ./scenes { send, with_server }

with scenarios

const questions: List<Text> = ["LIST FEEDERS", "SHOW BLOCK a", "SHOW BLOCK b", "SHOW FEEDER farm"]

const swap =
  "MOVE mill a b; MOVE port b a; PROTECT farm; LOAD farm winter 3;" + "OVERRIDE b summer 50% 5%"

const swap_back = "MOVE mill b a; MOVE port a b"

fn served_map(connection: Str) -> List<Text> { questions.map(line => send(connection, line)) }

// What `served_map` should give once the grid and then these proposals have been accepted.
fn map_after(proposals: [Str]) -> List<Text> {
  var registry = registry_with(grid)
  for line in proposals { expect run(edit registry, line).starts_with("OK") }
  questions.map(line => run(edit registry, line))
}

type Ending = killed | lost_power | shut_down

fn restart(ending: Ending) {
  match ending {
    :killed => kill()
    :lost_power => power_loss()
    :shut_down => send_sigterm()  // This one saves a snapshot.
  }

  start([])
}

// ## Crashes and bad disks

test "planners share one registry, which survives a power failure" {
  with_server(() => {
    expect send("ann", "PROFILE winter; PROFILE summer") == "OK 1"
    expect send("bo", "PROFILE spring; PROFILE winter") == "ERR exists profile winter"

    power_loss()
    start([])
    expect send("cy", "LIST PROFILES") == "OK 1 2\nwinter\nsummer"
  })
}

test "however the server ends, it comes back with the last acknowledged map" {
  with_server(() => {
    expect send("first", grid) == "OK 1"
    expect send("first", swap) == "OK 2"
    expect send("first", "MOVE town a b") == "ERR out_of_tolerance a winter 11 18 22"
    restart(each(Ending.all))
    expect served_map("second") == map_after([swap])

    expect send("second", "MOVE farm - a") == "ERR misplaced farm protected"
    expect send("second", swap_back) == "OK 3"
    restart(each(Ending.all))
    expect served_map("third") == map_after([swap, swap_back])
  })
}

test "however the server ends, shares and overrides come back with their own blocks and profiles" {
  sizing = "BLOCK a 47.5% 2.5%; OVERRIDE a summer 20 0.001%; OVERRIDE b winter 46% 1"
  reordering = "REMOVE PROFILE winter; PROFILE winter mill=12 town=8 port=11 mall=9 farm=2 pump=1"
  with_server(() => {
    expect send("first", grid) == "OK 1"
    expect send("first", sizing) == "OK 2"
    restart(each(Ending.all))
    expect served_map("second") == map_after([sizing])

    expect send("second", reordering) == "OK 3"
    restart(each(Ending.all))
    expect served_map("third") == map_after([sizing, reordering])
    expect send("third", "REMOVE OVERRIDE b winter") == "ERR no_override b winter"
    expect send("third", "LOAD mill summer 10.001") == "ERR out_of_tolerance a summer 20.001 20 20"
  })
}

// If the merge were replayed on top of a snapshot that has it, the new farm would be merged too.
test "however the server ends, a merge has been made just once" {
  merging = "MERGE farm mill; FEEDER farm winter=-1 summer=1"
  with_server(() => {
    expect send("first", grid) == "OK 1"
    expect send("first", merging) == "OK 2"
    restart(each(Ending.all))
    expect served_map("second") == map_after([merging])

    restart(each(Ending.all))
    expect served_map("third") == map_after([merging])
  })
}

// This runs many times, with a crash, a power failure, a full disk or a failed sync at each write.
test "whatever fails, a proposal is kept whole or not at all, and its reply is true" {
  with_server(() => {
    expect send("writer", grid) == "OK 1"
    reply = simulate(() => send("writer", swap))

    seen = served_map("reader")
    match reply {
      "OK 2" => expect seen == map_after([swap])
      "ERR unavailable" => expect seen == map_after([])
      "ERR outcome_unknown" | "" => expect seen == map_after([swap]) or seen == map_after([])
      else => panic("unexpected reply: {reply}")
    }

    // A later change is safe too, and so is all that came before it.
    expect send("reader", "FEEDER extra winter=1 summer=1").starts_with("OK")
    latest = served_map("reader")
    restart(:lost_power)
    expect served_map("last") == latest
  })
}

test "whatever fails while a snapshot is saved or loaded, nothing is lost" {
  with_server(() => {
    expect send("writer", grid) == "OK 1"
    expect send("writer", swap) == "OK 2"
    simulate(() => restart(:shut_down))
    expect served_map("reader") == map_after([swap])
  })
}

test "on a full disk a proposal has no effect, and questions are still answered" {
  with_server(() => {
    expect send("writer", grid) == "OK 1"
    set_disk_fault(:full)
    expect send("writer", swap) == "ERR unavailable"
    expect served_map("reader") == map_after([])

    set_disk_fault(:ok)
    wait(10s)
    expect send("writer", swap) == "OK 2"
  })
}

// ## Stops

test "a shutdown doesn't wait for an idle planner" {
  with_server(() => {
    expect send("ann", "PROFILE a") == "OK 1"
    since = checkpoint()
    send_sigterm()
    expect since.exit_codes() == [0]
    elapsed_ms = checkpoint().at - since.at
    expect elapsed_ms < 1000
  })
}

test "a shutdown waits for a proposal that's being saved" {
  with_server(() => {
    expect send("writer", grid) == "OK 1"
    set_disk_fault(:slow(1s))
    (reply, _) = tasks.all(
      () => send("writer", swap),
      () => {
        wait(100ms)
        send_sigterm()
      },
    )
    expect reply == "OK 2"
  })
}

test "a stop that can't save exits with 1, and loses nothing" {
  with_server(() => {
    expect send("writer", grid) == "OK 1"
    if each(none, some(Ending.killed), some(Ending.shut_down)) is some(ending) { restart(ending) }
    set_disk_fault(each(DiskFault.full, :error))
    since = checkpoint()
    send_sigterm()
    expect since.exit_codes() == [1]

    set_disk_fault(:ok)
    start([])
    expect served_map("reader") == map_after([])
  })
}

// This is what an upgrade script relies on. A build that refuses the data exits with 2.
test "whatever fails during a stop, another build opens the data if the exit code was 0" {
  with_server(() => {
    expect send("writer", grid) == "OK 1"
    since = checkpoint()
    reply = simulate(() => {
      (verdict, _) = tasks.all(() => send("writer", swap), () => send_sigterm())
      if since.exit_codes() == [0] { start_build(1, []) } else { start([]) }
      verdict
    })

    expect not since.exit_codes().has(2)
    seen = served_map("reader")
    expect seen == map_after([swap]) or (reply != "OK 2" and seen == map_after([]))
  })
}
