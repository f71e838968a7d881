#!/usr/bin/env python3
# Stops a full registry in the memory that README.md asks for. slow/full_registry.py has the cases
# that take longer.
from harness import Planner, expect_demand, fill, server, stop


def stop_after_a_restart():
    with server("restarted", memory="256M") as process:
        fill(Planner())
        stop(process)

    with server("restarted", memory="256M") as process:
        assert Planner().send("PROTECT nobody") == "ERR unknown feeder nobody"
        stop(process)

    with server("restarted", memory="256M"):
        expect_demand("p0", 201, "50000")


def stop_after_the_last_profile():
    with server("last-profile", memory="256M") as process:
        planner = Planner()
        fill(planner, profile_count=299)
        assert planner.accept("PROFILE p299 " + " ".join(f"f{i}=2.5" for i in range(20_000))) == 202
        stop(process)

    with server("last-profile", memory="256M"):
        expect_demand("p299", 202, "50000")


stop_after_a_restart()
stop_after_the_last_profile()
