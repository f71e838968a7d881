#!/usr/bin/env python3
# Kills a full registry while 800 planners keep changing loads. It has to be back within 10 s.
from harness import Planner, kill_while_busy, server, stop
from registries import FullRegistry

with server("data", memory="256M") as process:
    FullRegistry().register(Planner())
    stop(process)

kill_while_busy("data", "256M", [f"LOAD f{i} p0 1" for i in range(800)], seconds=25)
