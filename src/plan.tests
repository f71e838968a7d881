import ./helpers { refusal_of, registry_with, run, two_feeders }

test "a feeder has a load under each profile, whichever was registered first" {
  var registry = registry_with(two_feeders)
  expect run(edit registry, "PROFILE summer farm=-0.25 mill=10") == "OK 2"
  expect run(edit registry, "FEEDER town summer=7 winter=9.001") == "OK 3"
  expect run(edit registry, "LOAD mill summer 11") == "OK 4"

  expect run(edit registry, "LIST FEEDERS") == "OK 4 3\nfarm spare\nmill spare\ntown spare"
  expect run(edit registry, "SHOW FEEDER farm") == "OK 4 3\nspare\nload winter 3\nload summer -0.25"
  expect run(edit registry, "SHOW FEEDER mill") == "OK 4 3\nspare\nload winter 12.5\nload summer 11"
  expect run(edit registry, "SHOW FEEDER town") == "OK 4 3\nspare\nload winter 9.001\nload summer 7"
}

test "no load is ever assumed, overwritten by a registration, or given to an unknown name" {
  registry = registry_with(two_feeders)
  for (line, reply) in [
    ("FEEDER town", "ERR missing_load town winter"),
    ("PROFILE summer mill=1", "ERR missing_load farm summer"),
    ("FEEDER mill winter=1", "ERR exists feeder mill"),
    ("PROFILE winter mill=1 farm=1", "ERR exists profile winter"),
    ("FEEDER town winter=1 summer=1", "ERR unknown profile summer"),
    ("PROFILE summer mill=1 farm=1 town=1", "ERR unknown feeder town"),
    ("LOAD Mill winter 1", "ERR unknown feeder Mill"),
    ("LOAD mill winter 1; LOAD mill summer 1", "ERR unknown profile summer"),
    ("SHOW FEEDER town", "ERR unknown feeder town"),
  ] {
    expect refusal_of(registry, line) == reply
  }
}

test "a feeder, a block and a profile may share a name, even one that replies use" {
  var registry =
    registry_with("PROFILE spare; FEEDER spare spare=4; BLOCK spare 4 0; MOVE spare - spare")
  expect run(edit registry, "REMOVE PROFILE spare") == "OK 2"
  expect run(edit registry, "LIST FEEDERS") == "OK 2 1\nspare block spare"
}

test "a feeder that's moved into one block has left the other" {
  var registry = registry_with("{two_feeders}; BLOCK b 5 20; BLOCK a 10 20")
  expect run(edit registry, "MOVE mill - a; MOVE farm - a") == "OK 2"
  expect run(edit registry, "SHOW BLOCK a")
    == "OK 2 4\ntarget 10 tolerance 20\nsheds winter 15.5\nfeeder farm\nfeeder mill"

  expect run(edit registry, "MOVE mill a b; MOVE farm a -; BLOCK a 0 0.5") == "OK 3"
  expect run(edit registry, "SHOW BLOCK a") == "OK 3 2\ntarget 0 tolerance 0.5\nsheds winter 0"
  expect run(edit registry, "LIST FEEDERS") == "OK 3 2\nfarm spare\nmill block b"
  expect run(edit registry, "LIST BLOCKS")
    == "OK 3 2\na target 0 tolerance 0.5\nb target 5 tolerance 20"
}

test "a move is refused if its planner is wrong about the map" {
  registry = registry_with("{two_feeders}; BLOCK a 10 20; BLOCK b 10 20; MOVE mill - a")
  for (line, reply) in [
    ("MOVE mill - b", "ERR misplaced mill block a"),
    ("MOVE farm a b", "ERR misplaced farm spare"),
    ("MOVE farm - a; MOVE farm - b", "ERR misplaced farm block a"),
    ("MOVE mill a c", "ERR unknown block c"),
    ("MOVE town - a", "ERR unknown feeder town"),
    ("SHOW BLOCK c", "ERR unknown block c"),
  ] {
    expect refusal_of(registry, line) == reply
  }
}

test "removing a profile keeps each other load with its own profile" {
  var registry = registry_with("PROFILE p; PROFILE q; PROFILE r; FEEDER mill p=1 q=2 r=3")
  expect run(edit registry, "REMOVE PROFILE p") == "OK 2"
  expect run(edit registry, "SHOW FEEDER mill") == "OK 2 3\nspare\nload q 2\nload r 3"
}

test "only a spare feeder or an empty block can be removed" {
  var registry = registry_with("{two_feeders}; BLOCK a 12 1; MOVE mill - a; PROTECT farm")
  expect refusal_of(registry, "REMOVE FEEDER mill") == "ERR misplaced mill block a"
  expect refusal_of(registry, "REMOVE FEEDER farm") == "ERR misplaced farm protected"
  expect refusal_of(registry, "REMOVE BLOCK a") == "ERR not_empty a"

  expect run(edit registry, "MOVE mill a -; REMOVE BLOCK a; REMOVE FEEDER mill") == "OK 2"
  expect run(edit registry, "LIST BLOCKS") == "OK 2 0"
  expect run(edit registry, "LIST FEEDERS") == "OK 2 1\nfarm protected"
}

test "the quota of blocks can be reached but not passed, and doesn't stop a change of target" {
  var registry = registry_with(List.filled_by(500, i => "BLOCK b{i} 0 0").join(";"))
  expect refusal_of(registry, "BLOCK extra 0 0") == "ERR too_many block"
  expect run(edit registry, "BLOCK b0 1 1") == "OK 2"
}

test "the quota of profiles can be reached but not passed" {
  registry = registry_with(List.filled_by(300, i => "PROFILE p{i}").join(";"))
  expect refusal_of(registry, "PROFILE extra") == "ERR too_many profile"
}

test "the quota of feeders can be reached but not passed" {
  registry = registry_with(List.filled_by(20_000, i => "FEEDER f{i}").join(";"))
  expect refusal_of(registry, "FEEDER extra") == "ERR too_many feeder"
}
