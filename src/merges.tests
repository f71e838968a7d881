// Merging one feeder into another. main.tests and planners.tests have merges in crashes and races.
import server/scenarios { kill, start }
import ./agreement { Scale, both_opened, propose_to_both }
import ./helpers { grid, refusal_of, registry_with, run, two_feeders }
import ./model { FeederName, Step }
import ./scenes { expect_reply, with_server }

with scenarios

// ## What a merge does

test "a merge adds the loads as earlier edits left them, and frees the first feeder's name" {
  var registry = registry_with("{two_feeders}; PROFILE noon mill=10 farm=-0.25")
  expect run(edit registry, "LOAD farm winter 3.001; MERGE farm mill; FEEDER farm winter=1 noon=2")
    == "OK 2"
  expect run(edit registry, "SHOW FEEDER mill")
    == "OK 2 3\nspare\nload winter 15.501\nload noon 9.75"
  expect run(edit registry, "SHOW FEEDER farm") == "OK 2 3\nspare\nload winter 1\nload noon 2"
}

test "the second feeder of a merge keeps its place, wherever the first one was" {
  from = each("-", "a", "b")
  (setup, place) =
    each(("MOVE mill - -", "spare"), ("MOVE mill - a", "block a"), ("PROTECT mill", "protected"))
  var registry = registry_with("{two_feeders}; BLOCK a 0 20; BLOCK b 0 20; MOVE farm - {from}")
  expect run(edit registry, "{setup}; MERGE farm mill") == "OK 2"
  expect run(edit registry, "LIST FEEDERS") == "OK 2 1\nmill {place}"
}

test "feeders can be merged while there are no profiles, and protection holds then too" {
  (setup, place) = each(("MOVE mill - -", "spare"), ("PROTECT mill", "protected"))
  var registry = registry_with("FEEDER mill; FEEDER farm; FEEDER pump; PROTECT pump; {setup}")
  expect refusal_of(registry, "MERGE pump mill") == "ERR misplaced pump protected"
  expect run(edit registry, "MERGE farm mill") == "OK 2"
  expect run(edit registry, "LIST FEEDERS") == "OK 2 2\nmill {place}\npump protected"
  expect run(edit registry, "UNPROTECT pump; MERGE pump mill") == "OK 3"
  expect run(edit registry, "LIST FEEDERS") == "OK 3 1\nmill {place}"
}

test "a proposal that's sent again is a new one, so it can add a load twice" {
  var registry = registry_with("PROFILE winter; FEEDER a winter=1; FEEDER b winter=4")
  expect run(edit registry, "MERGE b a; FEEDER b winter=4") == "OK 2"
  expect run(edit registry, "MERGE b a; FEEDER b winter=4") == "OK 3"
  expect run(edit registry, "SHOW FEEDER a") == "OK 3 2\nspare\nload winter 9"
}

// ## When a merge is refused

test "a merge needs two registered feeders, and names the first that isn't" {
  registry = registry_with(two_feeders)
  expect refusal_of(registry, "MERGE lane town") == "ERR unknown feeder lane"
  expect refusal_of(registry, "MERGE mill town") == "ERR unknown feeder town"
}

test "a protected feeder can't be merged into any other until it's unprotected" {
  setup = each("MOVE mill - -", "MOVE mill - a", "PROTECT mill")
  var registry = registry_with("{two_feeders}; BLOCK a 0 20; PROTECT farm; {setup}")
  expect refusal_of(registry, "MERGE farm mill") == "ERR misplaced farm protected"
  expect refusal_of(registry, "MERGE farm town") == "ERR unknown feeder town"
  expect run(edit registry, "UNPROTECT farm; MERGE farm mill") == "OK 2"
}

test "a merge's sum can reach 1,000,000 MW either way, and the earliest profile past it is named" {
  sign = each("", "-")
  var registry = registry_with(
    "PROFILE r; PROFILE q; PROFILE p; FEEDER y r={sign}1 q={sign}1.001 p={sign}2;"
      + "FEEDER x r={sign}999999 q={sign}999999 p={sign}999999"
  )
  for (line, reply) in [
    ("MERGE y x", "ERR too_large x q"),
    ("MERGE x y", "ERR too_large y q"),
    ("MERGE y x; LOAD x q 0; LOAD x p 0", "ERR too_large x q"),
    ("REMOVE PROFILE q; PROFILE q x={sign}999999 y={sign}2; MERGE y x", "ERR too_large x p"),
    ("PROTECT y; MERGE y x", "ERR misplaced y protected"),
  ] {
    expect refusal_of(registry, line) == reply
  }

  expect run(edit registry, "REMOVE PROFILE q; REMOVE PROFILE p; MERGE y x") == "OK 2"
  expect run(edit registry, "SHOW FEEDER x") == "OK 2 2\nspare\nload r {sign}1000000"
}

test "a merge is held to the tolerance of the block that it leaves, and of the one that it joins" {
  var registry = registry_with(grid)
  expect refusal_of(registry, "MERGE town farm") == "ERR out_of_tolerance a winter 12 18 22"
  expect refusal_of(registry, "MERGE pump mall") == "ERR out_of_tolerance b summer 22.001 18 22"
  expect run(edit registry, "MERGE town mall; MOVE port b a; LOAD port winter 10; BLOCK b 18 1")
    == "OK 2"
}

// ## Merges in a row

// At the largest scale, three feeders' loads under q are too large for one.
test "every pair of merges gets the model's verdict, together or one at a time" {
  var (registry, plain) = both_opened(each(Scale.all).kilowatts)
  propose_to_both(edit registry, edit plain, [
    :block(:a, :percent(:half), :percent(:half)),
    :override(:b, :q, :units(2), :units(2)),
    :load(:f, :q, 4),
    :load(:h, :q, 3),
  ])
  expect registry.revision == 2

  merges = FeederName.all.flat_map(feeder => FeederName.all.map(into => Step.merge(feeder, into)))
  for first in merges {
    for second in merges {
      var real = copy registry, modeled = copy plain
      propose_to_both(edit real, edit modeled, [first, second])

      real = copy registry
      modeled = copy plain
      propose_to_both(edit real, edit modeled, [first])
      propose_to_both(edit real, edit modeled, [second])
    }
  }
}

test "a retired feeder's load is switched onto a neighbor in one edit" {
  with_server(() => {
    // Two feeders in one block.
    expect_reply(
      "ann",
      "PROFILE winter; PROFILE noon; FEEDER mill winter=12 noon=10; "
        + "FEEDER town winter=8 noon=10.5; FEEDER lane winter=0.5 noon=0.25; "
        + "FEEDER port winter=19 noon=21; FEEDER farm winter=1.5 noon=-0.75; "
        + "FEEDER quay winter=3 noon=1",
      ["OK 1"],
    )
    expect_reply(
      "ann",
      "BLOCK A 20 2; MOVE mill - A; MOVE town - A; MOVE lane - A; BLOCK B 50% 5%; MOVE port - B; "
        + "OVERRIDE B winter 20 2",
      ["OK 2"],
    )
    expect_reply("ann", "MERGE lane town", ["OK 3"])
    expect_reply("ann", "SHOW FEEDER town", [
      "OK 3 3", "block A", "load winter 8.5", "load noon 10.75",
    ])
    expect_reply("ann", "SHOW FEEDER lane", ["ERR unknown feeder lane"])

    // A spare feeder that exports at noon joins one in a block. Demand at noon was 42 before.
    expect_reply("ann", "MERGE farm port", ["OK 4"])
    kill()
    start([])
    expect_reply("bo", "SHOW PROFILE noon", [
      "OK 4 3",
      "demand 42",
      "block A sheds 20.75 low 18 high 22",
      "block B sheds 20.25 low 18.9 high 23.1",
    ])

    // A feeder in a block joins a spare one, which stays spare until it's moved.
    expect_reply(
      "bo",
      "LOAD quay winter 1; MERGE town quay; MOVE quay - A; FEEDER town winter=2 noon=0",
      ["OK 5"],
    )
    expect_reply("bo", "SHOW BLOCK A", [
      "OK 5 5",
      "target 20 tolerance 2",
      "sheds winter 21.5",
      "sheds noon 21.75",
      "feeder mill",
      "feeder quay",
    ])
    expect_reply("bo", "MERGE quay mill; MOVE quay A -", ["ERR unknown feeder quay"])
  })
}
