#!/usr/bin/env python3
# Uses a full registry for minutes, in the memory that README.md asks for. The gate doesn't run this.
# After `stet build`, run it from an empty folder, with PROGRAM set to tmp/main and PORT to a free port.
import random
import sys
from pathlib import Path

sys.path.append(str(Path(__file__).resolve().parent.parent / "test"))
from harness import Planner, expect_demand, fill, server, server_after_kill, stop, timed


def varied_loads():
    with server("varied", memory="256M") as process:
        planner = Planner()
        fill(planner, lambda i, j: ((i * 7919 + j * 104729) % 45001 - 5000) / 1000)
        for revision in range(202, 1202):
            assert planner.accept("LOAD f0 p0 1") == revision
        stop(process)

    with server("varied", memory="256M"):
        expect_demand("p0", 1201, "349957.985")


def kill_after_a_long_run():
    with server("long-run", memory="256M") as process:
        fill(Planner())
        stop(process)

    with server("long-run", memory="256M"):
        planner = Planner()
        for i in range(3_000):
            planner.accept(f"LOAD f{i} p0 1")

    with server_after_kill("long-run", "256M"):
        expect_demand("p0", 3201, "45500")


def longest_names_and_every_override():
    feeders = [f"{i:f>64}" for i in range(20_000)]
    blocks = [f"{i:b>64}" for i in range(500)]
    *profiles, last = [f"{i:p>64}" for i in range(300)]
    draw = random.Random(5)

    def load():
        return draw.randint(-10**9, 10**9) / 1000

    def loads(names):
        return " ".join(f"{name}={load()}" for name in names)

    with server("largest", memory="384M") as process:
        planner = Planner()
        planner.accept(";".join(f"PROFILE {profile}" for profile in profiles))
        for at in range(0, 20_000, 20):
            planner.accept(";".join(f"FEEDER {name} {loads(profiles)}" for name in feeders[at : at + 20]))
        for block in blocks:
            overrides = [f"OVERRIDE {block} {name} {draw.randint(0, 100_000) / 1000}% 100%" for name in profiles]
            planner.accept(";".join([f"BLOCK {block} 0 1000000"] + overrides))
        planner.accept(f"PROFILE {last} {loads(feeders)}")
        stop(process)

    with server("largest", memory="384M"):
        planner = Planner()
        for feeder in feeders[:1_000]:
            planner.accept(f"LOAD {feeder} {last} {load()}")

    with server_after_kill("largest", "384M"):
        assert Planner().send("LIST PROFILES") == "OK 2502 300"


for case in [varied_loads, kill_after_a_long_run, longest_names_and_every_override]:
    with timed(case.__name__):
        case()
