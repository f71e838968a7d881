# What the scripts share: running the built server, and talking to it. The test runner sets PROGRAM
# and PORT.
import os
import resource
import signal
import socket
import subprocess
import time
from concurrent.futures import ThreadPoolExecutor
from contextlib import contextmanager, suppress
from pathlib import Path

PROGRAM, PORT = os.environ["PROGRAM"], int(os.environ["PORT"])
LOG = Path("server.log")  # of the latest server
MAX_LINE = 4 << 20


@contextmanager
def server(folder, max_files=None, memory=None, data_there=False):
    """Runs the server, and kills it at the end if it hasn't been stopped."""

    def limit_files():
        resource.setrlimit(resource.RLIMIT_NOFILE, (max_files, max_files))

    command = [PROGRAM, "--listen", f"127.0.0.1:{PORT}", "--data", folder]
    settings = dict(os.environ)
    if memory:
        settings["STET_MEMORY"] = memory
    if data_there:
        settings["DATA_THERE"] = "1"
    with LOG.open("w") as log:
        process = subprocess.Popen(
            command, stdout=subprocess.PIPE, stderr=log, env=settings,
            preexec_fn=limit_files if max_files else None,
        )
    try:
        assert process.stdout.readline().startswith(b"listening"), "the server didn't start"
        yield process
    except Exception:
        print(LOG.read_text())
        raise
    finally:
        process.kill()
        process.wait()


def stop(process):
    """Sends SIGTERM, and expects the server to save its state and exit with 0."""
    process.terminate()
    assert process.wait(60) == 0, "the server didn't stop cleanly"
    assert "couldn't save" not in LOG.read_text(), "the server didn't save its state"


class Planner:
    def __init__(self):
        self.socket = socket.create_connection(("127.0.0.1", PORT), timeout=120)
        self.replies = self.socket.makefile("r")

    def send(self, line):
        self.socket.sendall(f"{line}\n".encode())
        return self.replies.readline().rstrip("\n")

    def send_last(self, contents):
        """Sends the bytes and closes the sending side, as `nc -N` does. Returns all that comes back."""
        with self.socket, self.replies:
            self.socket.sendall(contents)
            self.socket.shutdown(socket.SHUT_WR)
            return self.replies.read()

    def leave(self):
        """Hangs up, and waits for the server to do the same."""
        assert self.send_last(b"") == ""

    def accept(self, line):
        reply = self.send(line)
        assert reply.startswith("OK "), f"{line[:60]} gave {reply!r}"
        return int(reply.split()[1])

    def ask(self, line, revision=None):
        """Returns the lines of the answer, which has to be at `revision` if that's given."""
        status, shown_revision, count = self.send(line).split()
        assert status == "OK" and revision in (None, int(shown_revision)), (status, shown_revision)
        return [self.replies.readline().rstrip("\n") for _ in range(int(count))]


def send_together(process, lines, finish):
    """Returns a planner for each line, who has sent it while the server was paused. With `finish`,
    each has also closed their sending side."""
    planners = [Planner() for _ in lines]
    for planner in planners:
        planner.ask("LIST PROFILES")  # The server has now accepted this connection.
    process.send_signal(signal.SIGSTOP)
    for planner, line in zip(planners, lines):
        planner.socket.sendall(f"{line}\n".encode())
        if finish:
            planner.socket.shutdown(socket.SHUT_WR)
    process.send_signal(signal.SIGCONT)
    return planners


@contextmanager
def timed(what):
    start = time.monotonic()
    yield
    print(f"{what}: {time.monotonic() - start:.3f} s", flush=True)


@contextmanager
def server_after_kill(folder, memory):
    """Like `server`, and expects it to listen within the 10 s that a control room can wait."""
    start = time.monotonic()
    with server(folder, memory=memory) as process:
        seconds = time.monotonic() - start
        print(f"back after a kill in {seconds:.3f} s", flush=True)
        assert seconds < 10, f"the server took {seconds:.0f} s to come back"
        yield process


def kill_while_busy(folder, memory, lines, seconds, refusal=None):
    """A planner for each line sends it again and again, until the server is killed. Expects each
    reply to be `refusal` if that's given and else `OK`, and every acknowledged change to be kept."""

    def keep_sending(planner, line):
        replies = []
        with suppress(ConnectionError):
            while reply := planner.send(line):
                replies.append(reply)
        return replies

    with ThreadPoolExecutor(len(lines)) as pool, server(folder, memory=memory) as process:
        senders = [pool.submit(keep_sending, Planner(), line) for line in lines]
        time.sleep(seconds)
        assert process.poll() is None, "the server crashed"

    replies = [reply for sender in senders for reply in sender.result()]
    assert replies, "nobody was answered"
    assert all(reply == refusal if refusal else reply.startswith("OK ") for reply in replies), set(replies)
    revisions = [int(reply.split()[1]) for reply in replies if reply != refusal]
    assert len(set(revisions)) == len(revisions)

    with server_after_kill(folder, memory) as process:
        assert int(Planner().send("LIST PROFILES").split()[1]) >= max(revisions, default=0)
        stop(process)


def expect_demand(profile, revision, demand):
    planner = Planner()
    assert planner.send(f"SHOW PROFILE {profile}") == f"OK {revision} 1"
    assert planner.replies.readline() == f"demand {demand}\n"
