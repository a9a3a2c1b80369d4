#!/usr/bin/env python3
"""Sends the largest runs that the quotas allow, and compares them in the slowest way."""
import sys
from concurrent.futures import ThreadPoolExecutor

sys.dont_write_bytecode = True
import server
from server import MAX_STEPS, timed

MAX_RUN_SIZE = 16 << 20
MAX_LINE_SIZE = 256 << 10


def long_run(is_rerun):
    """One unlabeled loop with a figure for each turn, which differs from its first step."""
    steps = [dict(name="load", output="x", rows=99 if is_rerun else 100)]
    for turn in range(1, MAX_STEPS):
        value = f"{turn}.5" if is_rerun else f"{turn}.0"
        decimals = {f"column{i}.mean": value for i in range(28)}
        steps.append(dict(name="turn", inputs=["x"], output="x", decimals=decimals, printed=value))
    return steps


def wide_run(is_rerun):
    """As many decimals as fit, each of which differs."""
    decimals = {f"{i:x}": 2 if is_rerun else 1 for i in range(MAX_LINE_SIZE // 9)}
    step = dict(name="wide", decimals=decimals)
    return [step] * (MAX_RUN_SIZE // len(server.encode(step)))


def reversed_run(is_rerun):
    """Steps of one name with their own outputs, rerun in reverse. The first file loses a row."""
    decimals = {f"column{i}.mean": "1.0" for i in range(28)}
    steps = [dict(name="read", output=f"file{n}", rows=100 + n, decimals=decimals)
             for n in range(MAX_STEPS)]
    if is_rerun:
        steps[0]["rows"] -= 1
        steps.reverse()
    return steps


def crossed_run(is_rerun):
    """Two large results whose names are swapped in the rerun. Every other step reads the first."""
    names = ["t2", "t1"] if is_rerun else ["t1", "t2"]
    decimals = {f"{i:x}": 1.0000000001 if is_rerun else 1 for i in range(MAX_LINE_SIZE // 21)}
    steps = [dict(name="read", output=name, rows=n, decimals=decimals)
             for n, name in enumerate(names)]
    return steps + [dict(name="fit", inputs=names[:1], rows=1)] * (MAX_STEPS - 2)


def send(job):
    study, run, steps = job
    client = server.Client(server.RUNNER)
    client.send_run(study, run, steps, ends=False)
    assert client.ask(f"STEP {len(steps) + 1} {server.encode(steps[-1])}").startswith("ERR full")
    client.ok(f"END {len(steps)}")


with server.running():
    editor = server.Client(server.EDITOR)
    jobs = []
    studies = dict(long=long_run, wide=wide_run, reversed=reversed_run, crossed=crossed_run)
    for study, make in studies.items():
        editor.ok(f"STUDY {study} 1e-12 1e-9")
        jobs += [(study, "original", make(False)), (study, "rerun", make(True))]
    with ThreadPoolExecutor(4) as machines:
        list(machines.map(send, jobs))

    editor.ok("AUTHOR long original")
    report = timed(editor, "REPORT long rerun")
    assert 'Difference 1 of 1: lost rows at step 1 "load"' in report
    assert sum("printed digits change" in line for line in report) == MAX_STEPS - 1
    assert timed(editor, "RUNS long")[1].endswith("19,999 figures printed differently")

    editor.ok("AUTHOR wide original")
    assert timed(editor, "REPORT wide rerun")[-1] == "More: ask again from difference 2"

    editor.ok("AUTHOR reversed original")
    report = timed(editor, "REPORT reversed rerun")
    assert f"Steps: {MAX_STEPS} paired, 0 only the author's, 0 only the rerun's" in report
    assert 'Difference 1 of 1: lost rows at step 1 "read"' in report

    editor.ok("AUTHOR crossed original")
    assert 'Difference 1 of 2: added rows at step 1 "read"' in timed(editor, "REPORT crossed rerun")

    runner = server.Client(server.RUNNER)
    for run in range(98):
        runner.ok(f"RUN wide run{run}")
    assert runner.ask("RUN wide one-more").startswith("ERR full")
    assert runner.ask("x" * (MAX_LINE_SIZE + 1)) == "ERR unknown the line is too long"
