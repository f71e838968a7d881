#!/usr/bin/env python3
# Kills a full registry while planners send the costliest lines of each kind, accepted or refused. It
# has to be back within 10 s each time. Run this as slow/full_registry.py says.
import sys
from pathlib import Path

sys.path.append(str(Path(__file__).resolve().parent.parent / "test"))
from harness import Planner, fill, kill_while_busy, server, server_after_kill, stop

blocks = [f"{i:b>24}" for i in range(500)]
profiles = [f"p{j}" for j in range(300)]
feeders = [f"f{i}" for i in range(20_000)]


def loads(names):
    return " ".join(f"{name}=1" for name in names)


def refused(edits):
    return ";".join(edits + ["PROTECT nobody"])


# Each has a number of planners, and their line. The last block is empty.
workloads = {
    "short lines": (500, "LOAD f0 p0 1"),
    "short refused lines": (500, "PROTECT nobody"),
    "many loads": (8, ";".join(["LOAD f0 p299 1"] * 50_000)),
    "new feeders": (8, ";".join([f"REMOVE FEEDER f0;FEEDER f0 {loads(profiles)}"] * 300)),
    "new profiles": (8, ";".join([f"REMOVE PROFILE p299;PROFILE p299 {loads(feeders)}"] * 4)),
    "removed profiles": (8, refused([f"REMOVE PROFILE {name}" for name in profiles])),
    "removed blocks": (8, ";".join([f"REMOVE BLOCK {blocks[-1]};BLOCK {blocks[-1]} 0 0"] * 25_000)),
    "merges": (30, refused([f"MERGE f{i} f0" for i in range(1, 20_000)])),
    "overrides": (8, ";".join([f"OVERRIDE {blocks[0]} p299 0 100%"] * 20_000)),
}

with server("data", memory="256M") as process:
    planner = Planner()
    fill(planner)
    moves = [f"MOVE {name} - {blocks[i % 499]}" for i, name in enumerate(feeders[1:])]
    planner.accept(";".join([f"BLOCK {name} 0 1000" for name in blocks] + moves))
    for name in blocks[:250]:
        planner.accept(";".join(f"OVERRIDE {name} {profile} 0 100%" for profile in profiles))
    stop(process)

for name, (planner_count, line) in workloads.items():
    print(name, flush=True)
    kill_while_busy("data", "256M", [line] * planner_count, seconds=25)

# What one run leaves in the log counts against the next.
print("many short runs", flush=True)
for _ in range(20):
    with server_after_kill("data", "256M"):
        planner = Planner()
        for _ in range(20):
            planner.accept("LOAD f0 p0 1")
