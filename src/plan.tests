import ./helpers { refusal_of, registry_with, run }

const two_feeders = "PROFILE winter; FEEDER mill winter=12.5; FEEDER farm winter=3"

test "a feeder has a load under each profile, whichever was registered first" {
  var registry = registry_with(two_feeders)
  expect run(edit registry, "PROFILE summer farm=-0.25 mill=10") == "OK 2"
  expect run(edit registry, "FEEDER town summer=7 winter=9.001") == "OK 3"
  expect run(edit registry, "LOAD mill summer 11") == "OK 4"

  expect run(edit registry, "LIST FEEDERS") == "OK 4 3\nfarm\nmill\ntown"
  expect run(edit registry, "SHOW FEEDER farm") == "OK 4 2\nload winter 3\nload summer -0.25"
  expect run(edit registry, "SHOW FEEDER mill") == "OK 4 2\nload winter 12.5\nload summer 11"
  expect run(edit registry, "SHOW FEEDER town") == "OK 4 2\nload winter 9.001\nload summer 7"
}

test "no load is ever assumed, overwritten by a registration, or given to an unknown name" {
  registry = registry_with(two_feeders)
  for (line, reply) in [
    ("FEEDER town", "ERR missing_load town winter"),
    ("PROFILE summer mill=1", "ERR missing_load farm summer"),
    ("FEEDER mill winter=1", "ERR exists feeder mill"),
    ("PROFILE winter mill=1 farm=1", "ERR exists profile winter"),
    ("FEEDER town winter=1 summer=1", "ERR unknown profile summer"),
    ("PROFILE summer mill=1 farm=1 town=1", "ERR unknown feeder town"),
    ("LOAD Mill winter 1", "ERR unknown feeder Mill"),
    ("LOAD mill winter 1; LOAD mill summer 1", "ERR unknown profile summer"),
    ("SHOW FEEDER town", "ERR unknown feeder town"),
  ] {
    expect refusal_of(registry, line) == reply
  }
}

test "the quota of profiles can be reached but not passed" {
  registry = registry_with(List.filled_by(300, i => "PROFILE p{i}").join(";"))
  expect refusal_of(registry, "PROFILE extra") == "ERR too_many profile"
}

test "the quota of feeders can be reached but not passed" {
  registry = registry_with(List.filled_by(20_000, i => "FEEDER f{i}").join(";"))
  expect refusal_of(registry, "FEEDER extra") == "ERR too_many feeder"
}
