#!/usr/bin/env python3
# Kills a full registry while planners send the costliest lines of each kind, accepted or refused. It
# has to be back within 10 s each time. Run this as slow/full_registry.py says.
import sys
from pathlib import Path

sys.path.append(str(Path(__file__).resolve().parent.parent / "test"))
from harness import Planner, kill_while_busy, server, server_after_kill, stop
from registries import MAX_BLOCKS, FullRegistry, loads, names

# Feeder f0 is spare, and the last block is empty.
registry = FullRegistry(
    blocks=names("b", MAX_BLOCKS, 24),
    figures="0 1000",
    home=lambda feeder: None if feeder == 0 else (feeder - 1) % 499,
    override=lambda block, profile: "0 100%" if block < 250 else None,
)
feeders, blocks, profiles = registry.feeders, registry.blocks, registry.profiles


def accepted(planner_count, edits):
    return [";".join(edits)] * planner_count, None


def refused(planner_count, edits):
    return [";".join(edits + ["PROTECT nobody"])] * planner_count, "ERR unknown feeder nobody"


# Each has a line for each planner, and the refusal that it gets, if any.
workloads = {
    "short lines": accepted(500, ["LOAD f0 p0 1"]),
    "short refused lines": refused(500, []),
    "many loads": accepted(8, ["LOAD f0 p299 1"] * 50_000),
    "new feeders": accepted(8, ["REMOVE FEEDER f0", f"FEEDER f0 {loads(profiles, lambda _: 1)}"] * 300),
    "new profiles": accepted(8, ["REMOVE PROFILE p299", f"PROFILE p299 {loads(feeders, lambda _: 1)}"] * 4),
    "removed profiles": refused(8, [f"REMOVE PROFILE {name}" for name in profiles]),
    "removed blocks": accepted(8, [f"REMOVE BLOCK {blocks[-1]}", f"BLOCK {blocks[-1]} 0 0"] * 25_000),
    "merges": refused(30, [f"MERGE f{i} f0" for i in range(1, 20_000)]),
    "overrides": accepted(8, [f"OVERRIDE {blocks[0]} p299 0 100%"] * 20_000),
}

with server("data", memory="256M") as process:
    registry.register(Planner())
    stop(process)

for name, (lines, refusal) in workloads.items():
    print(name, flush=True)
    kill_while_busy("data", "256M", lines, seconds=25, refusal=refusal)

# What one run leaves in the log counts against the next.
print("many short runs", flush=True)
for _ in range(20):
    with server_after_kill("data", "256M"):
        planner = Planner()
        for _ in range(20):
            planner.accept("LOAD f0 p0 1")
