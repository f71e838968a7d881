#!/usr/bin/env python3
# Many planners use the server at once: racing for one block, filling its connections, and sharing
# a memory limit.
from concurrent.futures import ThreadPoolExecutor

from harness import Planner, send_together, server


def race_for_a_block():
    """100 planners each offer 1 MW to a block that has room for 10."""
    with server("busy"):
        feeders = [f"FEEDER f{i} peak=1" for i in range(100)]
        Planner().accept(";".join(["PROFILE peak", "BLOCK a 5 5"] + feeders))
        with ThreadPoolExecutor(100) as pool:
            replies = list(pool.map(lambda i: Planner().send(f"MOVE f{i} - a"), range(100)))
        winners = sorted(f"feeder f{i}" for i, reply in enumerate(replies) if reply.startswith("OK"))
        assert len(winners) == 10 and replies.count("ERR out_of_tolerance a peak 11 0 10") == 90

    with server("busy"):  # The first was killed.
        assert Planner().ask("SHOW BLOCK a") == ["target 5 tolerance 5", "sheds peak 10"] + winners


def full_server():
    """With few file descriptors, planners connect until one is turned away."""
    with server("full", max_files=128):
        planners = []
        while True:
            newcomer = Planner()
            reply = newcomer.send(f"PROFILE p{len(planners)}")
            if reply != f"OK {len(planners) + 1}":
                break
            planners.append(newcomer)
        assert reply == "ERR busy", reply
        assert len(planners) >= 64, f"only {len(planners)} planners fitted"
        newcomer.leave()

        # Its proposal wasn't run, and nobody lost their place to it.
        profiles = [f"p{i}" for i in range(len(planners))]
        for planner in planners:
            assert planner.ask("LIST PROFILES") == profiles

        for planner in planners:
            planner.leave()
        assert Planner().accept("PROFILE late") == len(planners) + 1


# Requests of every kind and length. Each # stands for a planner's number.
REQUESTS = [
    "LIST PROFILES", "LIST BLOCKS", "LIST FEEDERS", "SHOW BLOCK a", "SHOW FEEDER f0", "SHOW BLOCK none",
    "LIST MARGINS", "SHOW PROFILE peak",
    "FEEDER new# peak=1", "LOAD new# peak 2", "BLOCK b# 0 5", "MOVE new# - b#", "MOVE new# b# -",
    "OVERRIDE b# peak 0% 5%", "REMOVE OVERRIDE b# peak",
    "PROTECT new#", "UNPROTECT new#", "FEEDER old# peak=1", "MERGE old# new#",
    "REMOVE FEEDER new#", "REMOVE BLOCK b#", "PROFILE night",
    "REMOVE PROFILE night", "MOVE f0 a -", "LIST", "LOAD", ";".join(["MOVE f0 a a"] * 500),
]


def memory_to_spare(feeder_count, memory):
    """50 planners send a request together and close their sending side. While there's memory for them,
    they get the replies that a server with no limit would give them one at a time."""

    def one_at_a_time(_process, lines):
        return [Planner().send_last(f"{line}\n".encode()) for line in lines]

    def together(process, lines):
        planners = send_together(process, lines, finish=True)
        return [planner.replies.read() for planner in planners]

    def replies_from(limit, send):
        feeders = [f"FEEDER f{i} peak=1; MOVE f{i} - a" for i in range(feeder_count)]
        with server(f"{feeder_count}-in-{limit}", memory=limit) as process:
            Planner().accept(";".join(["PROFILE peak", f"BLOCK a {feeder_count} 0"] + feeders))
            return {
                request: sorted(send(process, [request.replace("#", str(i)) for i in range(50)]))
                for request in REQUESTS
            }

    expected, limited = replies_from(None, one_at_a_time), replies_from(memory, together)
    for request, got in limited.items():
        assert got == expected[request], f"{request[:30]} with {feeder_count} feeders gave {got[0][:30]!r}"

    # The two mustn't just agree on turning everyone away.
    assert set(limited["LOAD new# peak 2"]) == {f"OK {revision}\n" for revision in range(52, 102)}


race_for_a_block()
full_server()
memory_to_spare(1, "128M")
memory_to_spare(2_000, "256M")
memory_to_spare(3_000, "128M")
