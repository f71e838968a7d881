#!/usr/bin/env python3
# Uses a full registry for minutes, in the memory that README.md asks for. The gate doesn't run this.
# After `stet build`, run it from an empty folder, with PROGRAM set to tmp/main and PORT to a free port.
import random
import sys
from pathlib import Path

sys.path.append(str(Path(__file__).resolve().parent.parent / "test"))
from harness import Planner, expect_demand, server, server_after_kill, stop, timed
from registries import MAX_BLOCKS, MAX_FEEDERS, MAX_PROFILES, FullRegistry, names


def varied_loads():
    registry = FullRegistry(load=lambda i, j: ((i * 7919 + j * 104729) % 45001 - 5000) / 1000)
    with server("varied", memory="256M") as process:
        planner = Planner()
        revision = registry.register(planner)
        for count in range(1, 1_001):
            assert planner.accept("LOAD f0 p0 1") == revision + count
        stop(process)

    with server("varied", memory="256M"):
        expect_demand("p0", revision + 1_000, "349957.985")


def kill_after_a_long_run():
    with server("long-run", memory="256M") as process:
        revision = FullRegistry().register(Planner())
        stop(process)

    with server("long-run", memory="256M"):
        planner = Planner()
        for i in range(3_000):
            planner.accept(f"LOAD f{i} p0 1")

    with server_after_kill("long-run", "256M"):
        expect_demand("p0", revision + 3_000, "45500")


def longest_names_and_every_override():
    draw = random.Random(5)

    def load():
        return draw.randint(-10**9, 10**9) / 1000

    registry = FullRegistry(
        feeders=names("f", MAX_FEEDERS, 64),
        profiles=names("p", MAX_PROFILES, 64),
        blocks=names("b", MAX_BLOCKS, 64),
        load=lambda feeder, profile: load(),
        override=lambda block, profile: f"{draw.randint(0, 100_000) / 1000}% 100%" if profile < 299 else None,
        late_profiles=1,  # It has no overrides, so adding it is the last thing before the stop.
        feeders_per_line=20,
        overrides_per_line=299,
    )
    with server("largest", memory="384M") as process:
        revision = registry.register(Planner())
        stop(process)

    with server("largest", memory="384M"):
        planner = Planner()
        for feeder in registry.feeders[:1_000]:
            planner.accept(f"LOAD {feeder} {registry.profiles[-1]} {load()}")

    with server_after_kill("largest", "384M"):
        assert Planner().ask("LIST PROFILES", revision + 1_000) == list(registry.profiles)


for case in [varied_loads, kill_after_a_long_run, longest_names_and_every_override]:
    with timed(case.__name__):
        case()
