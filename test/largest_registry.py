#!/usr/bin/env python3
# Sends the largest requests to a registry with every quota full: 20,000 feeders in 500 blocks, with
# the longest names, under 300 profiles. Each block sheds 100 MW of 50,000.
import shutil
from concurrent.futures import ThreadPoolExecutor
from dataclasses import replace

from harness import MAX_LINE, Planner, send_together, server, stop, timed
from registries import MAX_BLOCKS, MAX_FEEDERS, FullRegistry, loads, names, send_edits

registry = FullRegistry(
    feeders=names("f", MAX_FEEDERS, 64),
    blocks=names("b", MAX_BLOCKS, 64),
    figures="100 1",
    home=lambda feeder: feeder % MAX_BLOCKS,
    late_profiles=1,
    feeders_per_line=1_250,
)
feeders, blocks, profiles = registry.feeders, registry.blocks, registry.profiles


def home(feeder):
    return blocks[registry.home(feeder)]


def tolerance(block, profile):
    """Each block's is least under a profile of its own."""
    return "0.001%" if profile == block % 300 else "1"


def override_everything(planner):
    overridden = replace(registry, override=lambda block, profile: f"0.2% {tolerance(block, profile)}")
    with timed("override everything"):
        send_edits(planner, overridden.override_edits(), per_line=10_000)


def move_every_feeder(folder):
    """The server registers everything and is then killed, with no clean stop in between."""

    def expect_moved(planner):
        assert planner.ask("LIST FEEDERS") == sorted(f"{f} block {home(i + 1)}" for i, f in enumerate(feeders))
        assert planner.ask(f"SHOW BLOCK {blocks[0]}")[1:301] == [f"sheds {name} 100" for name in profiles]

    with server(folder):
        planner = Planner()
        with timed("register everything"):
            registry.register(planner)
        with timed("move every feeder"):
            planner.accept(";".join(f"MOVE {f} {home(i)} {home(i + 1)}" for i, f in enumerate(feeders)))
        with timed("change one load"):
            planner.accept(f"LOAD {feeders[0]} p299 2.5")
        refusal = planner.send(f"LOAD {feeders[0]} p299 3.501")
        assert refusal == f"ERR out_of_tolerance {blocks[1]} p299 101.001 99 101", refusal

        # The longest line is read, even when it's the costliest kind to parse.
        crowded = "FEEDER new " + loads((f"{i:x}" for i in range(520_000)), lambda _: 1)
        assert planner.send(crowded.ljust(MAX_LINE)) == "ERR too_many feeder"
        assert Planner().send(crowded.ljust(MAX_LINE + 1)) == "ERR too_long"

    with timed("start after a kill, read and stop"), server(folder) as process:
        expect_moved(Planner())
        stop(process)

    with timed("start from a snapshot and read"), server(folder):
        expect_moved(Planner())


def many_long_answers(folder):
    """Together these replies are larger than the memory limit, so they have to take turns."""
    listing_size = len(feeders) * len(f"{feeders[0]} block {blocks[0]}\n")

    def read_listing(planner):
        assert planner.replies.readline().startswith("OK ")
        return len(planner.replies.read(listing_size))

    with timed("100 planners list every feeder"), server(folder, memory="256M") as process:
        planners = send_together(process, ["LIST FEEDERS"] * 100, finish=False)
        with ThreadPoolExecutor(100) as pool:
            assert list(pool.map(read_listing, planners)) == [listing_size] * 100


def every_override(folder):
    """Gives each block an override under each profile, in the memory that README.md asks for."""

    def expect_overridden(planner):
        margins = [f"{name} {profiles[i % 300]} 0.5" for i, name in enumerate(blocks)]
        assert planner.ask("LIST MARGINS") == sorted(margins)
        assert planner.ask("SHOW PROFILE p299") == ["demand 50000"] + sorted(
            f"block {name} sheds 100 " + ("low 99.5 high 100.5" if i == 299 else "low 99 high 101")
            for i, name in enumerate(blocks)
        )
        assert planner.ask(f"SHOW BLOCK {blocks[7]}")[301:601] == [
            f"override {name} target 0.2% tolerance {tolerance(7, j)}" for j, name in enumerate(profiles)
        ]

    with server(folder, memory="384M") as process:
        planner = Planner()
        override_everything(planner)
        with timed("change one load, with every override"):
            refusal = planner.send(f"LOAD {feeders[0]} p299 3.503")
        assert refusal == f"ERR out_of_tolerance {blocks[0]} p299 101.003 99.003 101.002", refusal
        expect_overridden(planner)
        stop(process)

    with timed("start with every override and read"), server(folder, memory="384M"):
        expect_overridden(Planner())


def merge_everything(folder):
    """Merges each block's 40 feeders into one, in a single line, in a registry with every override."""

    def standings(planner):
        return planner.ask("SHOW PROFILE p299"), planner.ask("LIST MARGINS")

    def expect_merged(planner):
        assert planner.ask("LIST FEEDERS") == sorted(f"{f} block {home(i)}" for i, f in enumerate(feeders[:500]))
        assert planner.ask(f"SHOW FEEDER {feeders[0]}")[1:] == [f"load {name} 100" for name in profiles]
        assert standings(planner) == standings_before

    with server(folder, memory="384M") as process:
        override_everything(Planner())
        stop(process)

    with server(folder, memory="384M"):
        planner = Planner()
        standings_before = standings(planner)
        with timed("merge 19,500 feeders"):
            planner.accept(";".join(f"MERGE {feeders[i]} {feeders[i - 500]}" for i in range(19_999, 499, -1)))
        expect_merged(planner)

    with timed("start after the merges and a kill, and read"), server(folder, memory="384M"):
        expect_merged(Planner())


move_every_feeder("moved")

# Each of the others gets its own copy of the registry, as it's first registered.
with server("registered") as process:
    registry.register(Planner())
    stop(process)

for case in [many_long_answers, every_override, merge_everything]:
    case(shutil.copytree("registered", case.__name__))
