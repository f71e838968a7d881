// The cases of the ticket that added MERGE, in order, on one server, and then what the owner
// decided.
import server/scenarios { kill, start }
import ./scenes { expect_reply, with_server }

with scenarios

test "a retired feeder's load is switched onto a neighbor in one edit" {
  with_server(() => {
    // Two feeders in one block.
    expect_reply(
      "ann",
      "PROFILE winter; PROFILE noon; FEEDER mill winter=12 noon=10; "
        + "FEEDER town winter=8 noon=10.5; FEEDER lane winter=0.5 noon=0.25; "
        + "FEEDER port winter=19 noon=21; FEEDER farm winter=1.5 noon=-0.75; "
        + "FEEDER quay winter=3 noon=1",
      ["OK 1"],
    )
    expect_reply(
      "ann",
      "BLOCK A 20 2; MOVE mill - A; MOVE town - A; MOVE lane - A; BLOCK B 50% 5%; MOVE port - B; "
        + "OVERRIDE B winter 20 2",
      ["OK 2"],
    )
    expect_reply("ann", "MERGE lane town", ["OK 3"])
    expect_reply("ann", "SHOW FEEDER town", [
      "OK 3 3", "block A", "load winter 8.5", "load noon 10.75",
    ])
    expect_reply("ann", "SHOW FEEDER lane", ["ERR unknown feeder lane"])

    // A spare feeder that exports at noon joins one in a block. Demand at noon was 42 before.
    expect_reply("ann", "MERGE farm port", ["OK 4"])
    kill()
    start([])
    expect_reply("bo", "SHOW PROFILE noon", [
      "OK 4 3",
      "demand 42",
      "block A sheds 20.75 low 18 high 22",
      "block B sheds 20.25 low 18.9 high 23.1",
    ])

    // A merge that would break a block changes nothing.
    expect_reply("bo", "MERGE quay mill", ["ERR out_of_tolerance A winter 23.5 18 22"])
    expect_reply("bo", "SHOW FEEDER quay", ["OK 4 3", "spare", "load winter 3", "load noon 1"])

    // A feeder in a block joins a spare one, which stays spare until it's moved.
    expect_reply(
      "bo",
      "LOAD quay winter 1; MERGE town quay; MOVE quay - A; FEEDER town winter=2 noon=0",
      ["OK 5"],
    )
    expect_reply("bo", "SHOW BLOCK A", [
      "OK 5 5",
      "target 20 tolerance 2",
      "sheds winter 21.5",
      "sheds noon 21.75",
      "feeder mill",
      "feeder quay",
    ])
    expect_reply("bo", "MERGE quay mill; MOVE quay A -", ["ERR unknown feeder quay"])

    // The largest sum.
    expect_reply("bo", "FEEDER x winter=999999 noon=0; FEEDER y winter=1.001 noon=0; MERGE y x", [
      "ERR too_large x winter",
    ])
    expect_reply("bo", "FEEDER x winter=-999999 noon=0; FEEDER y winter=-1 noon=0; MERGE y x", [
      "OK 6",
    ])
    expect_reply("bo", "SHOW FEEDER x", ["OK 6 3", "spare", "load winter -1000000", "load noon 0"])

    // Bad edits and unknown names.
    expect_reply("bo", "MERGE mill mill", ["ERR bad_edit 1"])
    expect_reply("bo", "MERGE quay mill; MERGE port", ["ERR bad_edit 2"])
    expect_reply("bo", "MERGE lane farm", ["ERR unknown feeder lane"])
    expect_reply("bo", "MERGE mill farm", ["ERR unknown feeder farm"])
  })
}

test "a protected feeder can't be the first of a merge, even if the second is protected" {
  with_server(() => {
    expect_reply("ann", "FEEDER hospital; FEEDER pumps; PROTECT hospital; PROTECT pumps", ["OK 1"])
    expect_reply("ann", "MERGE hospital pumps", ["ERR misplaced hospital protected"])
    expect_reply("ann", "UNPROTECT hospital; MERGE hospital pumps", ["OK 2"])
    expect_reply("ann", "LIST FEEDERS", ["OK 2 1", "pumps protected"])
  })
}

test "a proposal that's sent again is a new one, so it can add a load twice" {
  with_server(() => {
    expect_reply("ann", "PROFILE winter; FEEDER a winter=1; FEEDER b winter=4", ["OK 1"])
    expect_reply("ann", "MERGE b a; FEEDER b winter=4", ["OK 2"])
    expect_reply("ann", "MERGE b a; FEEDER b winter=4", ["OK 3"])
    expect_reply("ann", "SHOW FEEDER a", ["OK 3 2", "spare", "load winter 9"])
  })
}
