#!/usr/bin/env python3
# Opens a backup, and the data that earlier builds saved.
#
# Each folder in old_data/ is byte for byte what a build left at a clean stop. Before the saved form
# changes again, add one from the last build that writes it.
import shutil
from dataclasses import dataclass, replace
from pathlib import Path

from harness import Planner, server, stop

OLD_DATA = Path(__file__).resolve().parent / "old_data"


@dataclass
class Saved:
    folder: Path
    revision: int
    answers: dict  # the lines that each question gets
    no_change: str  # a proposal that leaves those answers as they are
    change: str
    answers_after_change: dict

    def copy(self, purpose):
        return shutil.copytree(self.folder, f"{self.folder.name}-{purpose}")


TOWN_AND_MILL = {
    "LIST FEEDERS": ["farm spare", "hospital protected", "mill block a", "town block a"],
    "SHOW FEEDER farm": ["spare", "load winter 2", "load summer -2"],
}

# It's one whole Registry, whose figures are plain megawatts.
BEFORE_SHARES = Saved(
    OLD_DATA / "before_shares",
    revision=3,
    answers={
        **TOWN_AND_MILL,
        "LIST BLOCKS": ["a target 20 tolerance 2.5", "b target 0.001 tolerance 1000000"],
        "SHOW BLOCK a": [
            "target 20 tolerance 2.5", "sheds winter 20", "sheds summer 20.5", "feeder mill", "feeder town",
        ],
    },
    no_change="BLOCK b 0.001 1000000",
    change="MERGE town mill",
    answers_after_change={"SHOW FEEDER mill": ["block a", "load winter 20", "load summer 20.5"]},
)

# It's one whole Registry, with shares and an override.
BEFORE_MERGES = replace(
    BEFORE_SHARES,
    folder=OLD_DATA / "before_merges",
    revision=2,
    answers={
        **TOWN_AND_MILL,
        "SHOW BLOCK a": [
            "target 85% tolerance 5%", "sheds winter 20", "sheds summer 20.5",
            "override summer target 20 tolerance 2.5", "feeder mill", "feeder town",
        ],
    },
    no_change="LOAD farm winter 2",
)

# It's in rows of every kind, as src/snapshot.stet saves them. These proposals made it.
ROWS_HISTORY = [
    "PROFILE spare; FEEDER spare spare=4; BLOCK spare 4 0; MOVE spare - spare",
    "REMOVE PROFILE spare",
    "PROFILE w spare=4; OVERRIDE spare w 4 0",
    "OVERRIDE spare w 4 0",
    "BLOCK spare 9 1",
    "FEEDER z w=-0; PROTECT z; BLOCK HTTP/1.1 -0 10%",
]
FIRST_IN_ROWS = Saved(
    OLD_DATA / "first_in_rows",
    revision=6,
    answers={
        "SHOW FEEDER z": ["protected", "load w 0"],
        "SHOW PROFILE w": [
            "demand 4", "block HTTP/1.1 sheds 0 low -0.4 high 0.4", "block spare sheds 4 low 4 high 4",
        ],
    },
    no_change="LOAD z w 0",
    change="UNPROTECT z",
    answers_after_change={"LIST FEEDERS": ["spare block spare", "z spare"]},
)


def saved_by_this_build():
    with server("backup") as process:
        planner = Planner()
        for proposal in ROWS_HISTORY:
            planner.accept(proposal)
        stop(process)
    return replace(FIRST_IN_ROWS, folder=Path("backup"))


def expect_answers(answers, revision):
    planner = Planner()
    for question, lines in answers.items():
        assert planner.ask(question, revision) == lines, question


def stays_the_same_through_restarts(saved):
    """The first run is killed, which leaves a new log after the old snapshot. The others stop cleanly."""
    folder = saved.copy("restarted")
    for run in range(3):
        with server(folder, data_there=True) as process:
            expect_answers(saved.answers, saved.revision + run)
            assert Planner().accept(saved.no_change) == saved.revision + run + 1
            if run > 0:
                stop(process)


def takes_a_change(saved):
    folder = saved.copy("changed")
    with server(folder, data_there=True):
        expect_answers(saved.answers, saved.revision)
        assert Planner().accept(saved.change) == saved.revision + 1

    with server(folder, data_there=True):  # The first was killed.
        expect_answers(saved.answers_after_change, saved.revision + 1)


for saved in [BEFORE_SHARES, BEFORE_MERGES, FIRST_IN_ROWS, saved_by_this_build()]:
    print(saved.folder.name, flush=True)
    stays_the_same_through_restarts(saved)
    takes_a_change(saved)
