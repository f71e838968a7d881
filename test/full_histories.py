#!/usr/bin/env python3
# Takes a full registry through a drawn history, in the least memory that README.md allows. Whatever
# its loads, overrides and last edit, it has to answer every line, save at every stop, be back soon
# after every kill, and then show the map that it showed before.
import random
from contextlib import ExitStack

from harness import Planner, server, server_after_kill, stop, timed

MEMORY = "256M"
draw = random.Random(23)

# Long names for the feeders would make each profile's line ten times as long, so slow/ has those.
feeders = [f"f{i}" for i in range(20_000)]
blocks = [f"{i:b>64}" for i in range(500)]
profiles = [f"{i:p>64}" for i in range(300)]


def loads(names):
    """They're small enough for a block to hold 40, and large enough to be saved at the widest size."""
    return " ".join(f"{name}={draw.randint(-5_000_000, 20_000_000) / 1000}" for name in names)


def override(block, profile):
    return f"OVERRIDE {block} {profile} {draw.randint(0, 50_000) / 1000}% 100%"


def overridden(block):
    """README.md only asks for more memory once most blocks have an override under most profiles."""
    return profiles if block in blocks[:250] else profiles[:150]


def register_everything(planner):
    planner.accept(";".join(f"FEEDER {name}" for name in feeders))
    columns = [loads(feeders) for _ in range(6)]
    for at in range(0, 300, 3):
        planner.accept(";".join(f"PROFILE {name} {draw.choice(columns)}" for name in profiles[at : at + 3]))

    moves = [f"MOVE {feeder} - {blocks[i % 499]}" for i, feeder in enumerate(feeders[2:])]
    planner.accept(";".join([f"BLOCK {block} 0 1000000" for block in blocks] + moves))
    for at in range(0, 500, 20):
        revision = planner.accept(";".join(override(b, p) for b in blocks[at : at + 20] for p in overridden(b)))
    return revision


def draw_proposals():
    """They have every kind of edit, in pairs that leave every quota full again. Feeders f0 and f1 are
    spare, and the last block is empty."""
    profile, block, empty = draw.choice(profiles[:150]), draw.choice(blocks), blocks[-1]
    new_profile = [f"PROFILE {profile} {loads(feeders)}"] + [override(name, profile) for name in blocks]
    new_block = [f"BLOCK {empty} 0 1000000"] + [override(empty, name) for name in overridden(empty)]
    pairs = [
        (f"REMOVE PROFILE {profile}", ";".join(new_profile)),
        (f"REMOVE BLOCK {empty}", ";".join(new_block)),
        ("REMOVE FEEDER f0", f"FEEDER f0 {loads(profiles)}"),
        ("MERGE f0 f1", f"FEEDER f0 {loads(profiles)}"),
        (f"REMOVE OVERRIDE {block} {profile}", override(block, profile)),
        (f"MOVE f0 - {block}", f"MOVE f0 {block} -; LOAD {draw.choice(feeders)} {profile} 1"),
        ("PROTECT f0", "UNPROTECT f0"),
    ]
    return [proposal for pair in draw.sample(pairs, len(pairs)) for proposal in pair]


def shown_map(planner):
    questions = ["LIST PROFILES", "LIST FEEDERS", "LIST MARGINS", "SHOW FEEDER f1", f"SHOW BLOCK {blocks[7]}"]
    return [planner.ask(question) for question in questions]


with ExitStack() as running:
    process = running.enter_context(server("data", memory=MEMORY))
    planner = Planner()
    with timed("register everything"):
        revision = register_everything(planner)

    for ending in ["stop", "kill"]:
        for proposal in draw_proposals():
            revision += 1
            assert planner.accept(proposal) == revision
            shown = shown_map(planner)

            if ending == "stop":
                stop(process)
            running.close()
            restart = server if ending == "stop" else server_after_kill
            process = running.enter_context(restart("data", memory=MEMORY))
            planner = Planner()
            assert shown_map(planner) == shown, f"the map changed at a {ending} after {proposal[:30]}"
