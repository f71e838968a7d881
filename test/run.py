#!/usr/bin/env python3
# Runs the built server on real sockets and a real disk: many planners and a kill,
# lines with no ending, a full server, one with a memory limit, and many blocks.
import socket
import time
from concurrent.futures import ThreadPoolExecutor

from harness import MAX_LINE, Planner, send_together, server


def many_planners():
    """100 planners each offer 1 MW to a block that has room for 10."""
    with server("busy"):
        feeders = [f"FEEDER f{i} peak=1" for i in range(100)]
        Planner().accept(";".join(["PROFILE peak", "BLOCK a 5 5"] + feeders))
        with ThreadPoolExecutor(100) as pool:
            replies = list(pool.map(lambda i: Planner().send(f"MOVE f{i} - a"), range(100)))
        winners = sorted(f"feeder f{i}" for i, reply in enumerate(replies) if reply.startswith("OK"))
        assert len(winners) == 10 and replies.count("ERR out_of_tolerance a peak 11 0 10") == 90

    with server("busy"):  # The first was killed.
        assert Planner().ask("SHOW BLOCK a") == ["target 5 tolerance 5", "sheds peak 10"] + winners


def replies_to_file(contents):
    """Sends the bytes and closes the sending side, as `nc -N` does. Returns all that comes back."""
    planner = Planner()
    planner.socket.sendall(contents)
    planner.socket.shutdown(socket.SHUT_WR)
    return planner.replies.read()


def last_line_with_no_ending():
    with server("unended"):
        assert replies_to_file(b"FEEDER one\r") == "ERR no_line_ending\n"
        assert replies_to_file(b"LIST FEEDERS\n  ") == "OK 0 0\n"
        assert replies_to_file(b"GET / HTTP/1.1\r\nFEEDER one") == ""

        assert replies_to_file(b"FEEDER one\nPROTECT one") == "OK 1\nERR no_line_ending\n"
        assert replies_to_file(b"SHOW FEEDER one\n") == "OK 1 1\nspare\n"


def file_cut_anywhere():
    """Wherever a file is cut, each line that isn't blank gets one reply, and only whole lines are run."""
    lines = [
        (b"FEEDER a\n", "OK 1\n"), (b" \t\r\n", ""), (b"PROTECT a; FEEDER bb\r\n", "OK 2\n"),
        (b"  MOVE \xc3\xa9\n", "ERR bad_edit 1\n"), (b"SHOW FEEDER a\n", "OK 2 1\nprotected\n"),
        (b"PROTECT c\n", "ERR unknown feeder c\n"), (b"UNPROTECT a\n", "OK 3\n"),
    ]
    whole, replies, revision = b"", "", 0
    for line, reply in lines:
        for size in range(len(line)):
            with server(f"cut-{len(whole) + size}"):
                warning = "ERR no_line_ending\n" if line[:size].strip() else ""
                assert replies_to_file(whole + line[:size]) == replies + warning, whole + line[:size]
                assert Planner().send("LIST PROFILES") == f"OK {revision} 0"
        whole, replies = whole + line, replies + reply
        revision += reply == f"OK {revision + 1}\n"

    with server("cut-long"):
        for size in [1 << 10, 1 << 16, 1 << 20, MAX_LINE]:
            assert replies_to_file(b"FEEDER a".rjust(size)) == "ERR no_line_ending\n"
            assert replies_to_file(b" " * size) == ""
        assert Planner().ask("LIST FEEDERS") == []


def full_server():
    """With few file descriptors, planners connect until one is turned away."""
    with server("full", max_files=128):
        planners = []
        while True:
            newcomer = Planner()
            reply = newcomer.send(f"PROFILE p{len(planners)}")
            if reply != f"OK {len(planners) + 1}":
                break
            planners.append(newcomer)
        assert reply == "ERR busy", reply
        assert len(planners) >= 64, f"only {len(planners)} planners fitted"
        newcomer.leave()

        # Its proposal wasn't run, and nobody lost their place to it.
        profiles = [f"p{i}" for i in range(len(planners))]
        for planner in planners:
            assert planner.ask("LIST PROFILES") == profiles

        for planner in planners:
            planner.leave()
        assert Planner().accept("PROFILE late") == len(planners) + 1


def send_and_finish(process, lines):
    """Planners send a line each and close their sending side, as `nc -N` does. Returns their replies."""
    return [planner.replies.read() for planner in send_together(process, lines, finish=True)]


def one_shot_planners():
    """20 planners each change a load, on a server that has plenty of memory for them."""
    with server("one-shot", memory="256M") as process:
        Planner().accept(";".join(["PROFILE peak"] + [f"FEEDER f{i} peak=1" for i in range(2_000)]))
        replies = send_and_finish(process, [f"LOAD f{i} peak 2" for i in range(20)])
        assert set(replies) == {f"OK {revision}\n" for revision in range(2, 22)}, replies


def memory_to_spare():
    """While there's memory for them, requests of every kind and length get the replies that a server
    with no limit would give to one planner. Each # stands for a planner's number."""
    requests = [
        "LIST PROFILES", "LIST BLOCKS", "LIST FEEDERS", "SHOW BLOCK a", "SHOW FEEDER f0", "SHOW BLOCK none",
        "LIST MARGINS", "SHOW PROFILE peak",
        "FEEDER new# peak=1", "LOAD new# peak 2", "BLOCK b# 0 5", "MOVE new# - b#", "MOVE new# b# -",
        "OVERRIDE b# peak 0% 5%", "REMOVE OVERRIDE b# peak",
        "PROTECT new#", "UNPROTECT new#", "FEEDER old# peak=1", "MERGE old# new#",
        "REMOVE FEEDER new#", "REMOVE BLOCK b#", "PROFILE night",
        "REMOVE PROFILE night", "MOVE f0 a -", "LIST", "LOAD", ";".join(["MOVE f0 a a"] * 500),
    ]

    def replies_from(folder, feeder_count, memory, send):
        feeders = [f"FEEDER f{i} peak=1; MOVE f{i} - a" for i in range(feeder_count)]
        with server(folder, memory=memory) as process:
            Planner().accept(";".join(["PROFILE peak", f"BLOCK a {feeder_count} 0"] + feeders))
            bursts = [[request.replace("#", str(i)) for i in range(50)] for request in requests]
            return [sorted(send(process, lines)) for lines in bursts]

    def one_at_a_time(process, lines):
        return [send_and_finish(process, [line])[0] for line in lines]

    for count in [1, 3_000]:
        expected = replies_from(f"unlimited-{count}", count, None, one_at_a_time)
        limited = replies_from(f"limited-{count}", count, "128M", send_and_finish)
        for request, wanted, got in zip(requests, expected, limited):
            assert got == wanted, f"{request[:30]} with {count} feeders gave {got[0][:30]!r}"


def best_times(block_count, lines):
    """The shortest of ten times that each line takes, with 20,000 feeders in that many blocks."""
    times = {line: [] for line in lines}
    with server(f"blocks-{block_count}"):
        planner = Planner()
        blocks = [f"BLOCK b{i} 0 20000" for i in range(block_count)]
        feeders = [f"FEEDER f{i} peak=1; MOVE f{i} - b{i % block_count}" for i in range(20_000)]
        planner.accept(";".join(["PROFILE peak"] + blocks + feeders))
        for line in lines * 10:
            start = time.monotonic()
            send = planner.ask if line.startswith(("LIST", "SHOW")) else planner.accept
            send(line)
            times[line].append(time.monotonic() - start)
    return {line: min(samples) for line, samples in times.items()}


def many_blocks():
    """Every kind of request takes about as long when the same feeders are in 499 blocks as in 18."""
    night = "PROFILE night " + " ".join(f"f{i}=1" for i in range(20_000))
    lines = [
        "LIST PROFILES", "LIST BLOCKS", "LIST FEEDERS", "SHOW BLOCK b0", "SHOW FEEDER f0",
        "LIST MARGINS", "SHOW PROFILE peak", "OVERRIDE b0 peak 0% 100%", "REMOVE OVERRIDE b0 peak",
        "LOAD f0 peak 2", "MOVE f0 b0 -", "PROTECT f0", "UNPROTECT f0", "REMOVE FEEDER f0",
        "FEEDER f0 peak=1", "MOVE f0 - b0", "BLOCK empty 0 0", "REMOVE BLOCK empty", night, "REMOVE PROFILE night",
        "MERGE f1 f0; FEEDER f1 peak=1",
    ]
    few, many = best_times(18, lines), best_times(499, lines)
    slower = [line[:20] for line in lines if many[line] > 3 * few[line] + 0.005]
    assert not slower, f"these are over three times slower: {slower}"


many_planners()
last_line_with_no_ending()
file_cut_anywhere()
full_server()
one_shot_planners()
memory_to_spare()
many_blocks()
