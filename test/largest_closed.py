#!/usr/bin/env python3
"""Closes the longest run, and runs whose scripts are sending at that moment."""
import sys
from concurrent.futures import ThreadPoolExecutor

sys.dont_write_bytecode = True
import server
from server import MAX_STEPS, means, timed, timed_reply

SCRIPTS = 8
STEP = dict(name="turn", decimals=means(36), printed="1")


def long_run(_is_rerun):
    return [STEP] * MAX_STEPS


def end_only_original(client, study, run, steps):
    client.send_run(study, run, steps, ends=run == "original")


def close_while_sending(n):
    """Returns the count that CLOSE gave, which has to be that of the script's confirmed steps."""
    editor, script = server.Client(server.EDITOR), server.Client(server.RUNNER)
    script.send_run("racing", f"r{n}", [STEP] * n, ends=False)
    with ThreadPoolExecutor(1) as other:
        closing = other.submit(editor.ask, f"CLOSE racing r{n}")
        count = n
        while (reply := script.ask(f"STEP {count + 1} {server.encode(STEP)}")).startswith("OK"):
            count += 1
    assert reply == f"ERR conflict an editor closed the run at step {count}", reply
    assert closing.result() == f"OK {count}"
    return count


with server.running() as process:
    editor = server.Client(server.EDITOR)
    editor.ok("STUDY racing 0 0")
    with ThreadPoolExecutor(SCRIPTS + 1) as machines:
        sending = machines.submit(server.send_studies, editor, dict(long=long_run), end_only_original)
        counts = list(machines.map(close_while_sending, range(SCRIPTS)))
        sending.result()

    assert timed_reply(editor, "CLOSE long rerun") == f"OK {MAX_STEPS}"
    server.kill(process)

with server.running():
    editor, script = server.Client(server.EDITOR), server.Client(server.RUNNER)
    report = timed(editor, "REPORT long rerun")
    assert report[2:4] == ["Verdict: incomplete", "The rerun was closed after 20,000 steps"]
    assert [script.ask(f"RUN racing r{n}") for n in range(SCRIPTS)] == [f"OK {n}" for n in counts]
    assert sum('closed by "eve"' in line for line in editor.listing("RUNS racing")) == SCRIPTS
    print(f"closed at {counts}")
