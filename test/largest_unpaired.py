#!/usr/bin/env python3
"""Compares the longest runs, in which thousands of inputs lead into steps that only one run has."""
import sys

sys.dont_write_bytecode = True
import server
from server import MAX_STEPS, means, timed

TURNS = MAX_STEPS // 3 - 1
READS = 90


def parted_run(is_rerun):
    """Each run has a long loop of its own, and the fits read every turn.

    No turn matches any of the other run's, and only its last decimal shows that.
    """
    turns, fits = MAX_STEPS - 200, 200
    same = means(27)
    steps = [dict(name="step" if is_rerun else "turn", inputs=[f"x{n - 1}"] if n else [],
                  output=f"x{n}", decimals=same | dict(last=-1 - n if is_rerun else n))
             for n in range(turns)]
    return steps + [dict(name="fit", inputs=[f"x{n}" for n in range(first, turns, fits)], rows=1)
                    for first in range(fits)]


def branched_run(is_rerun):
    """The rerun drops rows, copies the rest over and over, and makes one more copy for each fit."""
    third = MAX_STEPS // 3
    steps = [dict(name="load", output="x", rows=100)]
    if not is_rerun:
        return steps + [dict(name="fit", inputs=["x"], rows=1)] * third
    steps += [dict(name="drop", inputs=["x"], output="x", rows=90)]
    steps += [dict(name="copy", inputs=["x"], output="x", rows=90)] * third
    steps += [dict(name="copy", inputs=["x"], output=f"x{n}", rows=90) for n in range(third)]
    return steps + [dict(name="fit", inputs=[f"x{n}"], rows=1) for n in range(third)]


def switched_run(is_rerun):
    """The fits read 600,000 turns of a loop that only the rerun has, and that began from other data.

    Each turn but the first is an origin, set against what the author's fit of that number read. That
    accounts for all of a fit's inputs, unless they wrap round to earlier turns.
    """
    steps = [dict(name="men", rows=1), dict(name="women", output="x0", rows=2)]
    for n in range(TURNS):
        turn = dict(name="step", inputs=[f"x{n}"]) if is_rerun else dict(name="turn", inputs=["men"])
        steps.append(turn | dict(output=f"x{n + 1}", rows=10 + n + is_rerun))
    for n in range(TURNS):
        inputs = [f"x{(n + k * is_rerun) % TURNS + 1}" for k in range(READS)]
        steps.append(dict(name="fit", iteration=str(n), inputs=inputs, rows=1))
    return steps


def renamed_run(is_rerun):
    """A long loop under another name, with noise from its first turn. Each fit reads another turn."""
    turns, fits = MAX_STEPS - 200, 200
    steps = [dict(name="step" if is_rerun else "turn", inputs=[f"x{n - 1}"] if n else [],
                  output=f"x{n}", decimals={f"m{i}": f"1.{is_rerun:010}{n}" for i in range(27)})
             for n in range(turns)]
    return steps + [dict(name="fit", inputs=[f"x{turns - 1 - 50 * n * is_rerun}"], rows=1 + is_rerun,
                         iteration=str(n)) for n in range(fits)]


def differences(editor, study):
    report = timed(editor, f"REPORT {study} rerun")
    return [line for line in report if line.startswith("Difference")]


with server.running():
    editor = server.Client(server.EDITOR)
    studies = dict(parted=parted_run, branched=branched_run, switched=switched_run,
                   renamed=renamed_run)
    server.send_studies(editor, studies)

    assert differences(editor, "parted") == [
        'Difference 1 of 2: extra work at the rerun\'s step 1 "step"',
        'Difference 2 of 2: skipped work at step 1 "turn"',
    ]
    assert differences(editor, "branched") == [
        'Difference 1 of 1: extra work at the rerun\'s step 2 "drop"',
    ]

    count = int(differences(editor, "switched")[0].split()[3].removesuffix(":"))
    last = timed(editor, f"REPORT switched rerun {count - 99}")
    while last[-1].startswith("More"):
        last += timed(editor, f"REPORT switched rerun {last[-1].split()[-1]}")
    fits = [int(line.split('"')[-2]) for line in last if "other inputs at" in line]
    assert fits == [0] + list(range(TURNS - READS + 1, TURNS)), fits

    hint = '  Earlier: rounding noise on the way to it began at the rerun\'s step 1 "step"'
    assert timed(editor, "REPORT renamed rerun").count(hint) == 100
