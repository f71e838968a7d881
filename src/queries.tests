import ./helpers { grid, refusal_of, registry_with, run }

test "with no profiles there are no margins, and with no blocks a profile has only its demand" {
  var registry = registry_with("BLOCK a 5% 1")
  expect run(edit registry, "LIST MARGINS") == "OK 1 0"
  expect run(edit registry, "REMOVE BLOCK a; PROFILE p; FEEDER farm p=-0.25") == "OK 2"
  expect run(edit registry, "LIST MARGINS") == "OK 2 0"
  expect run(edit registry, "SHOW PROFILE p") == "OK 2 1\ndemand -0.25"
}

test "blocks are listed by name, and a tie for the margin goes to the profile registered first" {
  var registry = registry_with("PROFILE z; PROFILE y; BLOCK b 0 2; BLOCK a-1 1 2; BLOCK a 0 3")
  expect run(edit registry, "LIST MARGINS") == "OK 1 3\na z 3\na-1 z 1\nb z 2"
  expect run(edit registry, "SHOW PROFILE y")
    == "OK 1 4\ndemand 0\n"
      + "block a sheds 0 low -3 high 3\n"
      + "block a-1 sheds 0 low -1 high 3\n"
      + "block b sheds 0 low -2 high 2"

  expect run(edit registry, "REMOVE PROFILE z; PROFILE z; OVERRIDE b z 0 1.999") == "OK 2"
  expect run(edit registry, "LIST MARGINS") == "OK 2 3\na y 3\na-1 y 1\nb z 1.999"
}

test "a block may shed the low or the high that's shown, and not a kilowatt beyond" {
  var registry = registry_with("{grid}; OVERRIDE a summer 49.999% 3.333%")
  expect run(edit registry, "SHOW PROFILE summer")
    == "OK 1 3\ndemand 40.001\n"
      + "block a sheds 20 low 18.667 high 21.333\n"
      + "block b sheds 20 low 18 high 22"

  // The spare farm makes up the difference, so demand stays as it was.
  expect refusal_of(registry, "LOAD mill summer 8.666; LOAD farm summer -0.666")
    == "ERR out_of_tolerance a summer 18.666 18.667 21.333"
  expect refusal_of(registry, "LOAD mill summer 11.334; LOAD farm summer -3.334")
    == "ERR out_of_tolerance a summer 21.334 18.667 21.333"
  expect run(edit registry, "LOAD mill summer 8.667; LOAD farm summer -0.667") == "OK 2"
  expect run(edit registry, "LOAD mill summer 11.333; LOAD farm summer -3.333") == "OK 3"
}

test "minus zero is zero, even as a target, and is shown as 0" {
  var registry = registry_with("PROFILE w; FEEDER spare w=4; BLOCK spare 4 0; MOVE spare - spare")
  expect run(edit registry, "FEEDER z w=-0; PROTECT z; BLOCK HTTP/1.1 -0 10%") == "OK 2"
  expect run(edit registry, "SHOW FEEDER z") == "OK 2 2\nprotected\nload w 0"
  expect run(edit registry, "SHOW BLOCK HTTP/1.1") == "OK 2 2\ntarget 0 tolerance 10%\nsheds w 0"
  expect run(edit registry, "SHOW PROFILE w")
    == "OK 2 3\ndemand 4\n"
      + "block HTTP/1.1 sheds 0 low -0.4 high 0.4\n"
      + "block spare sheds 4 low 4 high 4"
}
