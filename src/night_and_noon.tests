// The cases of the ticket that added shares and overrides, in order, on one server.
import server/scenarios { kill, start }
import ./scenes { expect_reply, with_server }

with scenarios

test "shares fit a block to a summer night, and an override to a midday that exports power" {
  with_server(() => {
    // A night that no target in megawatts fits.
    expect_reply(
      "ann",
      "PROFILE winter; PROFILE night; FEEDER mill winter=24 night=9; "
        + "FEEDER town winter=16 night=7; FEEDER port winter=50 night=20; "
        + "FEEDER hospital winter=10 night=4; PROTECT hospital",
      ["OK 1"],
    )
    expect_reply("ann", "BLOCK A 40 2; MOVE mill - A; MOVE town - A", [
      "ERR out_of_tolerance A night 16 38 42",
    ])
    expect_reply("ann", "BLOCK A 40% 2%; MOVE mill - A; MOVE town - A", ["OK 2"])
    expect_reply("ann", "SHOW PROFILE night", [
      "OK 2 2",
      "demand 40",
      "block A sheds 16 low 15.2 high 16.8",
    ])

    // Feeders in no block count toward demand.
    expect_reply("ann", "LOAD hospital winter 16", ["ERR out_of_tolerance A winter 40 40.28 44.52"])
    expect_reply("ann", "FEEDER mall winter=0 night=3", [
      "ERR out_of_tolerance A night 16 16.34 18.06",
    ])

    // The edge of the band. The exact lows are 40.00032 and 39.99994.
    expect_reply("ann", "LOAD hospital winter 15.264", [
      "ERR out_of_tolerance A winter 40 40.001 44.21",
    ])
    expect_reply("ann", "LOAD hospital winter 15.263", ["OK 3"])

    // A share with a tolerance in megawatts, and the margins.
    expect_reply("ann", "BLOCK B 50% 3; MOVE port - B", ["OK 4"])
    expect_reply("ann", "LIST BLOCKS", [
      "OK 4 2",
      "A target 40% tolerance 2%",
      "B target 50% tolerance 3",
    ])
    expect_reply("ann", "LIST MARGINS", ["OK 4 2", "A winter 0", "B winter 0.368"])

    // A midday that exports power needs an override.
    expect_reply("ann", "PROFILE noon mill=5 town=-9 port=-2 hospital=4", [
      "ERR out_of_tolerance A noon -4 0 0",
    ])
    expect_reply("ann", "PROFILE noon mill=5 town=-9 port=-2 hospital=4; OVERRIDE A noon 0 5", [
      "OK 5",
    ])
    expect_reply("ann", "SHOW PROFILE noon", [
      "OK 5 3",
      "demand -2",
      "block A sheds -4 low -5 high 5",
      "block B sheds -2 low -3 high 3",
    ])
    expect_reply("ann", "REMOVE OVERRIDE A noon", ["ERR out_of_tolerance A noon -4 0 0"])
    expect_reply("ann", "REMOVE OVERRIDE B noon", ["ERR no_override B noon"])

    // The override stays with its profile.
    expect_reply("ann", "REMOVE PROFILE night; BLOCK A 38% 2.500%", ["OK 6"])
    kill()
    start([])
    expect_reply("bo", "SHOW BLOCK A", [
      "OK 6 6",
      "target 38% tolerance 2.5%",
      "sheds winter 40",
      "sheds noon -4",
      "override noon target 0 tolerance 5",
      "feeder mill",
      "feeder town",
    ])

    // A profile or a block that's registered again has no override.
    expect_reply("bo", "REMOVE PROFILE noon; PROFILE noon mill=5 town=-9 port=-2 hospital=4", [
      "ERR out_of_tolerance A noon -4 0 0",
    ])
    expect_reply(
      "bo",
      "MOVE mill A -; MOVE town A -; REMOVE BLOCK A; BLOCK A 38% 2.5%; MOVE mill - A; "
        + "MOVE town - A",
      ["ERR out_of_tolerance A noon -4 0 0"],
    )

    // Bad figures and unknown names.
    expect_reply("bo", "BLOCK A 100.001% 1", ["ERR bad_edit 1"])
    expect_reply("bo", "BLOCK A 38% 2.5%; OVERRIDE A noon 0.0005% 5", ["ERR bad_edit 2"])
    expect_reply("bo", "LOAD mill winter 5%", ["ERR bad_edit 1"])
    expect_reply("bo", "OVERRIDE A dawn 1 1", ["ERR unknown profile dawn"])
    expect_reply("bo", "SHOW PROFILE dawn", ["ERR unknown profile dawn"])
  })
}
