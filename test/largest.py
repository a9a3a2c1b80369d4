#!/usr/bin/env python3
"""Sends the largest runs that the quotas allow, and compares them in the slowest way."""
import sys

sys.dont_write_bytecode = True
import server
from server import MAX_STEPS, means, timed

MAX_RUN_SIZE = 16 << 20
MAX_LINE_SIZE = 256 << 10


def long_run(is_rerun):
    """One unlabeled loop with a figure for each turn, which differs from its first step."""
    steps = [dict(name="load", output="x", rows=99 if is_rerun else 100)]
    for turn in range(1, MAX_STEPS):
        value = f"{turn}.5" if is_rerun else f"{turn}.0"
        decimals = means(28, value)
        steps.append(dict(name="turn", inputs=["x"], output="x", decimals=decimals, printed=value))
    return steps


def wide_run(is_rerun):
    """As many decimals as fit, each of which differs."""
    decimals = {f"{i:x}": 2 if is_rerun else 1 for i in range(MAX_LINE_SIZE // 9)}
    step = dict(name="wide", decimals=decimals)
    return [step] * (MAX_RUN_SIZE // len(server.encode(step)))


def reversed_run(is_rerun):
    """Steps of one name with their own outputs, rerun in reverse. The first file loses a row."""
    decimals = means(28)
    steps = [dict(name="read", output=f"file{n}", rows=100 + n, decimals=decimals)
             for n in range(MAX_STEPS)]
    if is_rerun:
        steps[0]["rows"] -= 1
        steps.reverse()
    return steps


def crossed_run(is_rerun):
    """Two large results whose names are swapped in the rerun. Every other step reads the first."""
    names = ["t2", "t1"] if is_rerun else ["t1", "t2"]
    decimals = {f"{i:x}": 1.0000000001 if is_rerun else 1 for i in range(MAX_LINE_SIZE // 21)}
    steps = [dict(name="read", output=name, rows=n, decimals=decimals)
             for n, name in enumerate(names)]
    return steps + [dict(name="fit", inputs=names[:1], rows=1)] * (MAX_STEPS - 2)


def send_full_run(client, study, run, steps):
    client.send_run(study, run, steps, ends=False)
    assert client.ask(f"STEP {len(steps) + 1} {server.encode(steps[-1])}").startswith("ERR full")
    client.ok(f"END {len(steps)}")


with server.running():
    editor = server.Client(server.EDITOR)
    studies = dict(long=long_run, wide=wide_run, reversed=reversed_run, crossed=crossed_run)
    server.send_studies(editor, studies, send_full_run)

    report = timed(editor, "REPORT long rerun")
    assert 'Difference 1 of 1: lost rows at step 1 "load"' in report
    assert sum("printed digits change" in line for line in report) == MAX_STEPS - 1
    assert timed(editor, "RUNS long")[1].endswith("19,999 figures printed differently")

    assert timed(editor, "REPORT wide rerun")[-1] == "More: ask again from difference 2"

    report = timed(editor, "REPORT reversed rerun")
    assert f"Steps: {MAX_STEPS} paired, 0 only the author's, 0 only the rerun's" in report
    assert 'Difference 1 of 1: lost rows at step 1 "read"' in report

    assert 'Difference 1 of 2: added rows at step 1 "read"' in timed(editor, "REPORT crossed rerun")

    runner = server.Client(server.RUNNER)
    for run in range(98):
        runner.ok(f"RUN wide run{run}")
    assert runner.ask("RUN wide one-more").startswith("ERR full")
    assert runner.ask("x" * (MAX_LINE_SIZE + 1)) == "ERR unknown the line is too long"
