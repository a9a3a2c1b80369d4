"""Starts the built server for the scripts in this folder, and talks to it."""
import contextlib
import json
import os
import socket
import subprocess
import threading
import time
from concurrent.futures import ThreadPoolExecutor

EDITOR = "EDITOR editor-token-0123456789"
RUNNER = "RUNNER runner-token-0123456789"
PORT = int(os.environ["PORT"])
MAX_STEPS = 20_000


@contextlib.contextmanager
def running():
    """Runs the server on ./data. Unless the caller has killed it, it has to stop cleanly."""
    tokens = {
        "EDITOR_TOKENS": "eve:" + EDITOR.split()[1],
        "RUNNER_TOKENS": "ann:" + RUNNER.split()[1],
    }
    command = [os.environ["PROGRAM"], "--listen", f"127.0.0.1:{PORT}"]
    process = subprocess.Popen(command, env=os.environ | tokens, stdout=subprocess.PIPE)
    try:
        assert process.stdout.readline().startswith(b"listening"), "the server didn't start"
        yield process
        if process.poll() is None:
            process.terminate()
            assert process.wait(20) == 0, "the server didn't stop cleanly"
    finally:
        kill(process)


def kill(process):
    process.kill()
    process.wait()


class Client:
    def __init__(self, sign_in):
        self.socket = socket.create_connection(("127.0.0.1", PORT), timeout=300)
        self.replies = self.socket.makefile(encoding="utf-8", newline="\n")
        self.ok(sign_in)

    def read(self):
        return self.replies.readline().removesuffix("\n")

    def ask(self, line):
        self.socket.sendall(line.encode() + b"\n")
        return self.read()

    def ok(self, line):
        reply = self.ask(line)
        assert reply.startswith("OK"), f"{line[:80]} gave {reply!r}"
        return reply

    def listing(self, line):
        return [self.read() for _ in range(int(self.ok(line).split()[1]))]

    def send_run(self, study, run, steps, ends=True):
        """Streams the steps without waiting for each reply."""
        self.ok(f"RUN {study} {run}")
        lines = "".join(f"STEP {n} {encode(step)}\n" for n, step in enumerate(steps, 1))
        writer = threading.Thread(target=self.socket.sendall, args=[lines.encode()], daemon=True)
        writer.start()
        for n in range(1, len(steps) + 1):
            reply = self.read()
            assert reply == f"OK {n}", f"step {n} of {run} gave {reply!r}"
        writer.join()
        if ends:
            self.ok(f"END {len(steps)}")


def send_studies(editor, studies, send=Client.send_run):
    """Adds each study, with the author's run "original" and the rerun "rerun".

    `studies` has a function for each name, which takes `is_rerun` and returns that run's steps.
    """
    jobs = []
    for study, make in studies.items():
        editor.ok(f"STUDY {study} 1e-12 1e-9")
        jobs += [(study, "original", make(False)), (study, "rerun", make(True))]
    with ThreadPoolExecutor(4) as machines:
        list(machines.map(lambda job: send(Client(RUNNER), *job), jobs))
    for study in studies:
        editor.ok(f"AUTHOR {study} original")


def means(count, value="1.0"):
    """Returns that many decimals, to fill a step."""
    return {f"column{i}.mean": value for i in range(count)}


def timed_reply(editor, request):
    start = time.monotonic()
    reply = editor.ok(request)
    seconds = time.monotonic() - start
    print(f"{request}: {reply} in {seconds:.1f} s")
    assert seconds < 60, "the largest runs should compare in seconds"
    return reply


def timed(editor, request):
    return [editor.read() for _ in range(int(timed_reply(editor, request).split()[1]))]


def encode(step):
    return json.dumps(step, separators=(",", ":"))
