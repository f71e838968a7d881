# Describes a registry whose quotas are full, and registers it.
from dataclasses import dataclass
from typing import Callable, Sequence

MAX_FEEDERS, MAX_BLOCKS, MAX_PROFILES = 20_000, 500, 300


def names(letter, count, width=None):
    """Names such as f7, or fff7 with a width of 4. The longest that's allowed is 64."""
    return tuple(f"{i:{letter}>{width}}" if width else f"{letter}{i}" for i in range(count))


def loads(names, load):
    """The words that give each name a load, as in `p0=1 p1=2`. `load` is given the name's position."""
    return " ".join(f"{name}={load(i)}" for i, name in enumerate(names))


def send_edits(planner, edits, per_line):
    """Expects every line to be accepted, and returns how many there were."""
    starts = range(0, len(edits), per_line)
    for at in starts:
        planner.accept(";".join(edits[at : at + per_line]))
    return len(starts)


@dataclass(frozen=True)
class FullRegistry:
    """Unless told otherwise, it has 20,000 spare feeders that draw 2.5 MW under each of 300 profiles.
    Its functions are given the positions of feeders, blocks and profiles."""

    feeders: Sequence = names("f", MAX_FEEDERS)
    profiles: Sequence = names("p", MAX_PROFILES)
    blocks: Sequence = ()
    load: Callable = lambda feeder, profile: 2.5
    figures: str = "0 1000000"  # every block's ordinary ones
    home: Callable = lambda feeder: None  # the position of its block, or None if it's spare
    override: Callable = lambda block, profile: None  # its figures, or None

    # How it's registered matters too, since that shapes the server's memory. The last
    # `late_profiles` come after the feeders and blocks, so each adds a load to every feeder.
    late_profiles: int = 0
    feeders_per_line: int = 100
    overrides_per_line: int = 6_000

    def register(self, planner):
        """Registers all of it on an empty server, and returns the revision."""
        first_late = len(self.profiles) - self.late_profiles
        early, late = range(first_late), range(first_late, len(self.profiles))
        stages = [
            ([f"PROFILE {self.profiles[j]}" for j in early], MAX_PROFILES),
            ([self.feeder_edit(i, first_late) for i in range(len(self.feeders))], self.feeders_per_line),
            (self.block_edits(), MAX_BLOCKS + MAX_FEEDERS),  # A block is filled as it's created.
            (self.override_edits(early), self.overrides_per_line),
            ([self.profile_edit(j) for j in late], 3),
            (self.override_edits(late), self.overrides_per_line),
        ]
        revision = sum(send_edits(planner, edits, per_line) for edits, per_line in stages)
        assert planner.ask("LIST PROFILES", revision) == list(self.profiles)
        return revision

    def feeder_edit(self, feeder, profile_count=MAX_PROFILES):
        words = loads(self.profiles[:profile_count], lambda profile: self.load(feeder, profile))
        return f"FEEDER {self.feeders[feeder]} {words}"

    def profile_edit(self, profile):
        words = loads(self.feeders, lambda feeder: self.load(feeder, profile))
        return f"PROFILE {self.profiles[profile]} {words}"

    def block_edits(self):
        homes = {name: self.home(i) for i, name in enumerate(self.feeders)}
        moves = [f"MOVE {name} - {self.blocks[home]}" for name, home in homes.items() if home is not None]
        return [f"BLOCK {name} {self.figures}" for name in self.blocks] + moves

    def override_edits(self, profiles=range(MAX_PROFILES), blocks=None):
        """The overrides under those profiles, of those blocks or else of all."""
        return [
            f"OVERRIDE {self.blocks[i]} {self.profiles[j]} {figures}"
            for i in (range(len(self.blocks)) if blocks is None else blocks)
            for j in profiles
            if (figures := self.override(i, j))
        ]
