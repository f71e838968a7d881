#!/usr/bin/env python3
# Compares the speed of every kind of request, with the same feeders in few blocks and in many.
import time

from harness import Planner, server
from registries import MAX_FEEDERS, loads, names


def best_times(block_count, lines):
    """The shortest of ten times that each line takes, with 20,000 feeders in that many blocks."""
    times = {line: [] for line in lines}
    with server(f"blocks-{block_count}"):
        planner = Planner()
        blocks = [f"BLOCK b{i} 0 20000" for i in range(block_count)]
        feeders = [f"FEEDER f{i} peak=1; MOVE f{i} - b{i % block_count}" for i in range(MAX_FEEDERS)]
        planner.accept(";".join(["PROFILE peak"] + blocks + feeders))
        for line in lines * 10:
            start = time.monotonic()
            send = planner.ask if line.startswith(("LIST", "SHOW")) else planner.accept
            send(line)
            times[line].append(time.monotonic() - start)
    return {line: min(samples) for line, samples in times.items()}


def many_blocks():
    """Every kind of request takes about as long when the same feeders are in 499 blocks as in 18."""
    night = "PROFILE night " + loads(names("f", MAX_FEEDERS), lambda _: 1)
    lines = [
        "LIST PROFILES", "LIST BLOCKS", "LIST FEEDERS", "SHOW BLOCK b0", "SHOW FEEDER f0",
        "LIST MARGINS", "SHOW PROFILE peak", "OVERRIDE b0 peak 0% 100%", "REMOVE OVERRIDE b0 peak",
        "LOAD f0 peak 2", "MOVE f0 b0 -", "PROTECT f0", "UNPROTECT f0", "REMOVE FEEDER f0",
        "FEEDER f0 peak=1", "MOVE f0 - b0", "BLOCK empty 0 0", "REMOVE BLOCK empty", night, "REMOVE PROFILE night",
        "MERGE f1 f0; FEEDER f1 peak=1",
    ]
    few, many = best_times(18, lines), best_times(499, lines)
    slower = [line[:20] for line in lines if many[line] > 3 * few[line] + 0.005]
    assert not slower, f"these are over three times slower: {slower}"


many_blocks()
