#!/usr/bin/env python3
# A start that can't go ahead says why on standard error, never listens, and exits with the code
# that README.md gives.
import os
import subprocess
from pathlib import Path

from harness import PORT, PROGRAM, Planner, server, stop


def expect_failed_start(code, cause, folder, port=PORT, **settings):
    command = [PROGRAM, "--listen", f"127.0.0.1:{port}"] + (["--data", folder] if folder else [])
    run = subprocess.run(command, env={**os.environ, **settings}, capture_output=True, text=True, timeout=60)
    assert run.returncode == code and cause in run.stderr, run
    assert run.stdout == "", run  # A server that listens says so there.


def no_folder_given():
    expect_failed_start(2, "--data", None)


def mistyped_folder():
    expect_failed_start(2, "DATA_THERE", "mistyped", DATA_THERE="1")
    assert not Path("mistyped").exists()


def port_or_folder_in_use():
    with server("in-use"):
        expect_failed_start(1, "already in use", "other")
        expect_failed_start(3, "another process", "in-use", port=PORT + 1)


def one_bit_changed():
    with server("damaged") as process:
        Planner().accept("PROFILE peak; FEEDER mill peak=4; BLOCK a 4 0; MOVE mill - a")
        stop(process)

    snapshot = max(Path("damaged").iterdir(), key=lambda file: file.stat().st_size)
    contents = bytearray(snapshot.read_bytes())
    contents[len(contents) // 2] ^= 1
    snapshot.write_bytes(contents)
    expect_failed_start(4, "is damaged", "damaged")


no_folder_given()
mistyped_folder()
port_or_folder_in_use()
one_bit_changed()
