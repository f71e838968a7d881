#!/usr/bin/env python3
# Stops a full registry in the memory that README.md asks for. slow/full_registry.py has the cases
# that take longer.
from harness import Planner, expect_demand, server, stop
from registries import FullRegistry


def stop_after_a_restart():
    with server("restarted", memory="256M") as process:
        revision = FullRegistry().register(Planner())
        stop(process)

    with server("restarted", memory="256M") as process:
        assert Planner().send("PROTECT nobody") == "ERR unknown feeder nobody"
        stop(process)

    with server("restarted", memory="256M"):
        expect_demand("p0", revision, "50000")


def stop_after_the_last_profile():
    with server("last-profile", memory="256M") as process:
        revision = FullRegistry(late_profiles=1).register(Planner())
        stop(process)

    with server("last-profile", memory="256M"):
        expect_demand("p299", revision, "50000")


stop_after_a_restart()
stop_after_the_last_profile()
