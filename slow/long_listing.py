#!/usr/bin/env python3
"""Lists 20 long reruns straight after they're sent, while scripts send, and across a pause.

It takes some minutes. Run it in an empty folder, with PROGRAM and PORT set as for those in test/.
"""
import os
import signal
import sys
import threading
import time
from concurrent.futures import ThreadPoolExecutor

sys.dont_write_bytecode = True
sys.path.insert(0, os.path.join(os.path.dirname(os.path.abspath(__file__)), "..", "test"))
import server
from server import MAX_STEPS, means

RERUNS = 20
SCRIPTS = 8
MAX_SENT_RUNS = 12  # by each script


def long_run(fraction):
    steps = [dict(name="load", output="x", rows=100)]
    for turn in range(1, MAX_STEPS):
        decimals = means(20, f"{turn}.{fraction}")
        steps.append(dict(name="turn", inputs=["x"], output="x", decimals=decimals, printed="1"))
    return steps


def expect_listed(editor):
    lines = editor.listing("RUNS s")
    assert len(lines) == RERUNS + 1
    assert sum("differs, first by beyond tolerance at step 2" in line for line in lines) == RERUNS


def keep_sending(number, done):
    """Large steps make the store merge its files soonest."""
    script = server.Client(server.RUNNER)
    steps = [dict(name="note", texts=dict(text=os.urandom(120_000).hex())) for _ in range(64)]
    for run in range(MAX_SENT_RUNS):
        script.send_run("other", f"r{number}-{run}", steps)
        if done.wait(2):
            return


with server.running() as process:
    editor, script = server.Client(server.EDITOR), server.Client(server.RUNNER)
    for study in ["s", "other"]:
        editor.ok(f"STUDY {study} 0.01 0")
    script.send_run("s", "a", long_run(0))
    rerun = long_run(1)
    for n in range(RERUNS):
        script.send_run("s", f"r{n}", rerun)
    editor.ok("AUTHOR s a")
    expect_listed(editor)

    done = threading.Event()
    with ThreadPoolExecutor(SCRIPTS + 1) as others:
        sending = [others.submit(keep_sending, n, done) for n in range(SCRIPTS)]
        try:
            listing = others.submit(expect_listed, server.Client(server.EDITOR))
            for n in range(5):
                assert editor.listing(f"REPORT s r{n}")[2] == "Verdict: differs"
                assert editor.ask(f"ACCEPT s r{n} FIGURE 1 x").startswith("ERR missing")
            listing.result()
        finally:
            done.set()
        for sent in sending:
            sent.result()

    # This outlasts any state that the server has taken, even one that it's reading.
    with ThreadPoolExecutor(1) as other:
        listing = other.submit(expect_listed, editor)
        time.sleep(1)
        script.send_run("other", "last", rerun[:1])
        process.send_signal(signal.SIGSTOP)
        time.sleep(65)
        process.send_signal(signal.SIGCONT)
        listing.result()

    assert editor.ask("ACCEPT s r0 DIFFERENCE 1 ok") == "OK 1: 1 accepted, 0 open"
