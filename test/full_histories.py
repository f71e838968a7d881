#!/usr/bin/env python3
# Takes a full registry through a drawn history, in the least memory that README.md allows. Whatever
# its loads, overrides and last edit, it has to answer every line, save at every stop, be back soon
# after every kill, and then show the map that it showed before.
import random
from contextlib import ExitStack

from harness import Planner, server, server_after_kill, stop, timed
from registries import MAX_BLOCKS, MAX_FEEDERS, MAX_PROFILES, FullRegistry, loads, names

MEMORY = "256M"
draw = random.Random(23)


def draw_load(_position):
    """It's small enough for a block to hold 40, and large enough to be saved at the widest size."""
    return str(draw.randint(-5_000_000, 20_000_000) / 1000)


def draw_override(block, profile):
    """README.md only asks for more memory once most blocks have an override under most profiles."""
    return f"{draw.randint(0, 50_000) / 1000}% 100%" if block < 250 or profile < 150 else None


# Drawing every load would be slow, so each profile has one of six columns.
columns = draw.choices([list(map(draw_load, range(MAX_FEEDERS))) for _ in range(6)], k=MAX_PROFILES)

# Long names for the feeders would make each profile's line ten times as long, so slow/ has those.
# Feeders f0 and f1 are spare, and the last block is empty.
registry = FullRegistry(
    profiles=names("p", MAX_PROFILES, 64),
    blocks=names("b", MAX_BLOCKS, 64),
    load=lambda feeder, profile: columns[profile][feeder],
    home=lambda feeder: None if feeder < 2 else (feeder - 2) % 499,
    override=draw_override,
    late_profiles=MAX_PROFILES,
    feeders_per_line=MAX_FEEDERS,
)
feeders, blocks, profiles = registry.feeders, registry.blocks, registry.profiles


def draw_proposals():
    """They have every kind of edit, in pairs that leave every quota full again."""
    i, j = draw.randrange(MAX_BLOCKS), draw.randrange(150)
    block, profile, empty = blocks[i], profiles[j], blocks[-1]
    new_profile = [f"PROFILE {profile} {loads(feeders, draw_load)}"] + registry.override_edits(profiles=[j])
    new_block = [f"BLOCK {empty} {registry.figures}"] + registry.override_edits(blocks=[MAX_BLOCKS - 1])
    pairs = [
        (f"REMOVE PROFILE {profile}", ";".join(new_profile)),
        (f"REMOVE BLOCK {empty}", ";".join(new_block)),
        ("REMOVE FEEDER f0", f"FEEDER f0 {loads(profiles, draw_load)}"),
        ("MERGE f0 f1", f"FEEDER f0 {loads(profiles, draw_load)}"),
        (f"REMOVE OVERRIDE {block} {profile}", f"OVERRIDE {block} {profile} {draw_override(i, j)}"),
        (f"MOVE f0 - {block}", f"MOVE f0 {block} -; LOAD {draw.choice(feeders)} {profile} 1"),
        ("PROTECT f0", "UNPROTECT f0"),
    ]
    return [proposal for pair in draw.sample(pairs, len(pairs)) for proposal in pair]


def shown_map(planner):
    questions = ["LIST PROFILES", "LIST FEEDERS", "LIST MARGINS", "SHOW FEEDER f1", f"SHOW BLOCK {blocks[7]}"]
    return [planner.ask(question) for question in questions]


with ExitStack() as running:
    process = running.enter_context(server("data", memory=MEMORY))
    planner = Planner()
    with timed("register everything"):
        revision = registry.register(planner)

    for ending in ["stop", "kill"]:
        for proposal in draw_proposals():
            revision += 1
            assert planner.accept(proposal) == revision
            shown = shown_map(planner)

            if ending == "stop":
                stop(process)
            running.close()
            restart = server if ending == "stop" else server_after_kill
            process = running.enter_context(restart("data", memory=MEMORY))
            planner = Planner()
            assert shown_map(planner) == shown, f"the map changed at a {ending} after {proposal[:30]}"
