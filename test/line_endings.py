#!/usr/bin/env python3
# Sends files whose last line has no ending, as `nc -N` does.
from harness import MAX_LINE, Planner, server


def last_line_with_no_ending():
    with server("unended"):
        assert Planner().send_last(b"FEEDER one\r") == "ERR no_line_ending\n"
        assert Planner().send_last(b"LIST FEEDERS\n  ") == "OK 0 0\n"
        assert Planner().send_last(b"GET / HTTP/1.1\r\nFEEDER one") == ""

        assert Planner().send_last(b"FEEDER one\nPROTECT one") == "OK 1\nERR no_line_ending\n"
        assert Planner().send_last(b"SHOW FEEDER one\n") == "OK 1 1\nspare\n"


def file_cut_anywhere():
    """Wherever a file is cut, each line that isn't blank gets one reply, and only whole lines are run."""
    lines = [
        (b"FEEDER a\n", "OK 1\n"), (b" \t\r\n", ""), (b"PROTECT a; FEEDER bb\r\n", "OK 2\n"),
        (b"  MOVE \xc3\xa9\n", "ERR bad_edit 1\n"), (b"SHOW FEEDER a\n", "OK 2 1\nprotected\n"),
        (b"PROTECT c\n", "ERR unknown feeder c\n"), (b"UNPROTECT a\n", "OK 3\n"),
    ]
    whole, replies, revision = b"", "", 0
    for line, reply in lines:
        for size in range(len(line)):
            with server(f"cut-{len(whole) + size}"):
                warning = "ERR no_line_ending\n" if line[:size].strip() else ""
                assert Planner().send_last(whole + line[:size]) == replies + warning, whole + line[:size]
                assert Planner().send("LIST PROFILES") == f"OK {revision} 0"
        whole, replies = whole + line, replies + reply
        revision += reply == f"OK {revision + 1}\n"

    with server("cut-long"):
        for size in [1 << 10, 1 << 16, 1 << 20, MAX_LINE]:
            assert Planner().send_last(b"FEEDER a".rjust(size)) == "ERR no_line_ending\n"
            assert Planner().send_last(b" " * size) == ""
        assert Planner().ask("LIST FEEDERS") == []


last_line_with_no_ending()
file_cut_anywhere()
