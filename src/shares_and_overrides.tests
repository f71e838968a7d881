// Figures that are a share of demand, and a block's own figures under one profile.
import server/scenarios { kill, start }
import ./agreement { Scale, both_opened, propose_to_both }
import ./helpers { grid, refusal_of, registry_with, run }
import ./model { Figure, Portion, ProfileName, Step }
import ./scenes { expect_reply, with_server }

with scenarios

// ## Shares

test "a share follows every feeder's load, so a proposal can break a block that it never names" {
  // Demand is 43 MW in winter, and 40.001 MW in summer.
  var registry = registry_with("{grid}; PROTECT farm; BLOCK b 48% 2.5%")
  for (line, breach) in [
    ("LOAD farm winter 3", "b winter 20 20.02 22.22"),
    ("FEEDER shop winter=0 summer=-1", "b summer 20 17.746 19.695"),
    ("REMOVE FEEDER pump", "b summer 20 17.29 19.19"),
  ] {
    expect refusal_of(registry, line) == "ERR out_of_tolerance {breach}"
  }

  expect run(edit registry, "REMOVE FEEDER pump; LOAD farm summer 0") == "OK 2"
}

test "a band that falls between two kilowatts fits no total" {
  registry = registry_with("PROFILE p; FEEDER f p=0.001; FEEDER g p=0.002")
  expect refusal_of(registry, "BLOCK a 50% 1%; MOVE f - a")
    == "ERR out_of_tolerance a p 0.001 0.002 0.001"
  expect refusal_of(registry, "BLOCK a 50% 1%; MOVE g - a")
    == "ERR out_of_tolerance a p 0.002 0.002 0.001"
}

test "a negative low is rounded up too" {
  registry = registry_with("PROFILE p; FEEDER f p=-0.002; FEEDER g p=0.005")
  expect refusal_of(registry, "BLOCK a 0 50%; MOVE f - a")
    == "ERR out_of_tolerance a p -0.002 -0.001 0.001"
}

test "shares of the largest demand are exact" {
  registry =
    registry_with("PROFILE p;" + List.filled_by(20_000, i => "FEEDER f{i} p=1000000").join(";"))
  expect refusal_of(registry, "BLOCK a 100% 99.999%")
    == "ERR out_of_tolerance a p 0 200000 39999800000"
}

test "every pair of figures gets the model's verdict, as demand falls below zero" {
  (registry, plain) = both_opened(each(Scale.all).kilowatts)
  figures = [Figure.units(0), :units(1), :units(3)] + Portion.all.map(part => Figure.percent(part))
  slump: List<Step> = [:load(:f, :p, -1), :load(:h, :p, -1), :load(:i, :p, -1)]
  for target in figures {
    for tolerance in figures {
      var real = copy registry, modeled = copy plain
      propose_to_both(edit real, edit modeled, [
        :block(:a, :units(0), :units(6)),
        :block(:b, target, tolerance),
      ])
      for step in slump { propose_to_both(edit real, edit modeled, [step]) }
    }
  }
}

// ## Overrides

test "an override replaces the ordinary figures under its own profile, and only there" {
  var registry = registry_with("{grid}; OVERRIDE a summer 1 1; OVERRIDE a summer 50% 12%")
  expect run(edit registry, "LOAD mill summer 14") == "OK 2"
  expect refusal_of(registry, "LOAD mill winter 16") == "ERR out_of_tolerance a winter 24 18 22"
  expect refusal_of(registry, "LOAD port summer 15") == "ERR out_of_tolerance b summer 24 18 22"
  expect refusal_of(registry, "LOAD farm summer 18")
    == "ERR out_of_tolerance a summer 24 24.321 39.68"
  expect refusal_of(registry, "REMOVE OVERRIDE a summer")
    == "ERR out_of_tolerance a summer 24 18 22"
}

test "an override that equals the ordinary figures doesn't follow them" {
  var registry = registry_with("FEEDER spare; BLOCK spare 4 0; MOVE spare - spare")
  expect run(edit registry, "PROFILE w spare=4; OVERRIDE spare w 4 0") == "OK 2"
  expect run(edit registry, "BLOCK spare 9 1") == "OK 3"
  expect refusal_of(registry, "REMOVE OVERRIDE spare w") == "ERR out_of_tolerance spare w 4 8 10"
}

test "an override needs a registered block and profile, and only one that exists can be removed" {
  registry = registry_with("{grid}; OVERRIDE a summer 20 1")
  for (line, reply) in [
    ("OVERRIDE c dawn 1 1", "ERR unknown block c"),
    ("OVERRIDE a dawn 1 1", "ERR unknown profile dawn"),
    ("REMOVE OVERRIDE c dawn", "ERR unknown block c"),
    ("REMOVE OVERRIDE a dawn", "ERR unknown profile dawn"),
    ("REMOVE OVERRIDE a winter", "ERR no_override a winter"),
    ("REMOVE OVERRIDE b summer", "ERR no_override b summer"),
    ("REMOVE OVERRIDE a summer; REMOVE OVERRIDE a summer", "ERR no_override a summer"),
  ] {
    expect refusal_of(registry, line) == reply
  }
}

// Every pair has figures of its own, so that an override that strayed would show.
test "overrides stay with their blocks and profiles as others come and go" {
  var (registry, plain) = both_opened(Scale.fraction.kilowatts)
  var setup: List<Step> = [:move(:f, :a, none), :block(:a, :units(0), :units(1))]
  var changes = List<List<Step>>()
  for profile in [ProfileName.r, :p, :q] {
    setup.push(:override(:a, profile, :units(Int(profile)), :units(5)))
    setup.push(:override(:b, profile, :units(Int(profile)), :units(6)))
    changes.append([
      [:remove_profile(profile)],
      [:profile(profile, 0)],
      [:remove_profile(profile), :profile(profile, 1)],
      [:remove_override(:a, profile)],
    ])
  }

  changes.append([
    [:remove_block(:a)],
    [:block(:a, :units(0), :units(2))],
    [:remove_block(:a), :block(:a, :units(0), :units(3))],
  ])
  propose_to_both(edit registry, edit plain, setup)
  expect registry.revision == 2

  for first in changes {
    for second in changes {
      var real = copy registry, modeled = copy plain
      propose_to_both(edit real, edit modeled, first)
      propose_to_both(edit real, edit modeled, second)
    }
  }
}

// ## Both together, on one server

test "shares fit a block to a summer night, and an override to a midday that exports power" {
  with_server(() => {
    // A night that no target in megawatts fits.
    expect_reply(
      "ann",
      "PROFILE winter; PROFILE night; FEEDER mill winter=24 night=9; "
        + "FEEDER town winter=16 night=7; FEEDER port winter=50 night=20; "
        + "FEEDER hospital winter=10 night=4; PROTECT hospital",
      ["OK 1"],
    )
    expect_reply("ann", "BLOCK A 40 2; MOVE mill - A; MOVE town - A", [
      "ERR out_of_tolerance A night 16 38 42",
    ])
    expect_reply("ann", "BLOCK A 40% 2%; MOVE mill - A; MOVE town - A", ["OK 2"])
    expect_reply("ann", "SHOW PROFILE night", [
      "OK 2 2",
      "demand 40",
      "block A sheds 16 low 15.2 high 16.8",
    ])

    // Feeders in no block count toward demand.
    expect_reply("ann", "LOAD hospital winter 16", ["ERR out_of_tolerance A winter 40 40.28 44.52"])
    expect_reply("ann", "FEEDER mall winter=0 night=3", [
      "ERR out_of_tolerance A night 16 16.34 18.06",
    ])

    // The edge of the band. The exact lows are 40.00032 and 39.99994.
    expect_reply("ann", "LOAD hospital winter 15.264", [
      "ERR out_of_tolerance A winter 40 40.001 44.21",
    ])
    expect_reply("ann", "LOAD hospital winter 15.263", ["OK 3"])

    // A share with a tolerance in megawatts, and the margins.
    expect_reply("ann", "BLOCK B 50% 3; MOVE port - B", ["OK 4"])
    expect_reply("ann", "LIST BLOCKS", [
      "OK 4 2",
      "A target 40% tolerance 2%",
      "B target 50% tolerance 3",
    ])
    expect_reply("ann", "LIST MARGINS", ["OK 4 2", "A winter 0", "B winter 0.368"])

    // A midday that exports power needs an override.
    expect_reply("ann", "PROFILE noon mill=5 town=-9 port=-2 hospital=4", [
      "ERR out_of_tolerance A noon -4 0 0",
    ])
    expect_reply("ann", "PROFILE noon mill=5 town=-9 port=-2 hospital=4; OVERRIDE A noon 0 5", [
      "OK 5",
    ])
    expect_reply("ann", "SHOW PROFILE noon", [
      "OK 5 3",
      "demand -2",
      "block A sheds -4 low -5 high 5",
      "block B sheds -2 low -3 high 3",
    ])
    expect_reply("ann", "REMOVE OVERRIDE A noon", ["ERR out_of_tolerance A noon -4 0 0"])
    expect_reply("ann", "REMOVE OVERRIDE B noon", ["ERR no_override B noon"])

    // The override stays with its profile.
    expect_reply("ann", "REMOVE PROFILE night; BLOCK A 38% 2.500%", ["OK 6"])
    kill()
    start([])
    expect_reply("bo", "SHOW BLOCK A", [
      "OK 6 6",
      "target 38% tolerance 2.5%",
      "sheds winter 40",
      "sheds noon -4",
      "override noon target 0 tolerance 5",
      "feeder mill",
      "feeder town",
    ])

    // A profile or a block that's registered again has no override.
    expect_reply("bo", "REMOVE PROFILE noon; PROFILE noon mill=5 town=-9 port=-2 hospital=4", [
      "ERR out_of_tolerance A noon -4 0 0",
    ])
    expect_reply(
      "bo",
      "MOVE mill A -; MOVE town A -; REMOVE BLOCK A; BLOCK A 38% 2.5%; MOVE mill - A; "
        + "MOVE town - A",
      ["ERR out_of_tolerance A noon -4 0 0"],
    )

    // Bad figures and unknown names.
    expect_reply("bo", "BLOCK A 100.001% 1", ["ERR bad_edit 1"])
    expect_reply("bo", "BLOCK A 38% 2.5%; OVERRIDE A noon 0.0005% 5", ["ERR bad_edit 2"])
    expect_reply("bo", "LOAD mill winter 5%", ["ERR bad_edit 1"])
    expect_reply("bo", "OVERRIDE A dawn 1 1", ["ERR unknown profile dawn"])
    expect_reply("bo", "SHOW PROFILE dawn", ["ERR unknown profile dawn"])
  })
}
