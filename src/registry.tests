import ./helpers { grid, refusal_of, registry_with, run }

test "a swap is accepted although each half of it would be refused" {
  var registry = registry_with(grid)
  expect refusal_of(registry, "MOVE mill a b") == "ERR out_of_tolerance a winter 8 18 22"
  expect refusal_of(registry, "MOVE port b a") == "ERR out_of_tolerance a winter 31 18 22"
  expect run(edit registry, "MOVE mill a b; MOVE port b a") == "OK 2"
  expect run(edit registry, "SHOW BLOCK a")
    == "OK 2 5\ntarget 20 tolerance 2\nsheds winter 19\nsheds summer 21\nfeeder port\nfeeder town"
}

test "both ends of the tolerance are inside it, and a kilowatt more is outside" {
  var registry = registry_with(grid)
  expect refusal_of(registry, "MOVE pump - b") == "ERR out_of_tolerance b summer 22.001 18 22"
  expect run(edit registry, "MOVE farm - b") == "OK 2"  // 22 in winter, and 18 in summer
  expect refusal_of(registry, "LOAD farm summer -2.001")
    == "ERR out_of_tolerance b summer 17.999 18 22"
}

test "every kind of edit is held to the tolerance, and not just a move" {
  registry = registry_with(grid)
  for (line, breach) in [
    ("LOAD mall summer 12", "b summer 23 18 22"),
    ("BLOCK b 23 2", "b winter 20 21 25"),
    ("BLOCK c 20 2", "c winter 0 18 22"),
    ("PROFILE night mill=10 town=10 port=5 mall=5 farm=0 pump=0", "b night 10 18 22"),
    ("MOVE mill a b; MOVE port b a; BLOCK a 20 0.5", "a winter 19 19.5 20.5"),
  ] {
    expect refusal_of(registry, line) == "ERR out_of_tolerance {breach}"
  }
}

test "a proposal that changes nothing gets a revision" {
  var registry = registry_with("{grid}; OVERRIDE a winter 20 2")
  before = copy registry.plan
  expect run(edit registry, each("OVERRIDE a winter 20 2", "MOVE mill a a")) == "OK 2"
  expect registry.plan == before
}

test "a block that was made before any profile has to fit the first one" {
  var registry = registry_with("BLOCK a 20 2; FEEDER mill")
  expect refusal_of(registry, "PROFILE winter mill=20") == "ERR out_of_tolerance a winter 0 18 22"
  expect run(edit registry, "PROFILE winter mill=20; MOVE mill - a") == "OK 2"
}

test "a protected feeder can't be moved until it's unprotected" {
  var registry = registry_with("{grid}; PROTECT farm")
  expect refusal_of(registry, "MOVE farm - a") == "ERR misplaced farm protected"
  expect refusal_of(registry, "MOVE farm - -; MOVE farm - a") == "ERR misplaced farm protected"
  expect refusal_of(registry, "PROTECT pump; MOVE pump - a") == "ERR misplaced pump protected"
  expect refusal_of(registry, "UNPROTECT mill") == "ERR misplaced mill block a"
  expect run(edit registry, "UNPROTECT farm; MOVE farm - a") == "OK 2"
}

test "to protect a feeder that's in a block, a proposal has to take it out and make up for it" {
  var registry = registry_with(grid)
  expect refusal_of(registry, "PROTECT town") == "ERR misplaced town block a"
  expect refusal_of(registry, "MOVE town a -; PROTECT town")
    == "ERR out_of_tolerance a winter 12 18 22"
  expect run(edit registry, "MOVE town a -; PROTECT town; BLOCK a 11 1") == "OK 2"
  expect run(edit registry, "SHOW FEEDER town")
    == "OK 2 3\nprotected\nload winter 8\nload summer 10"
}
