#!/usr/bin/env python3
"""Accepts the most differences that a rerun can have, and uses up a rerun's acceptances."""
import sys

sys.dont_write_bytecode = True
import server
from server import MAX_STEPS, means, timed, timed_reply

DRAWS = MAX_STEPS // 2
MAX_ACCEPTANCES = 1_000


def drawn_run(is_rerun):
    """Every draw differs, and reaches each of a long chain of figures, whose last changes."""
    same = means(27)
    steps = [dict(name="draw", iteration=str(n), output=f"b{n}",
                  decimals=same | dict(last=n + is_rerun)) for n in range(DRAWS)]
    draws = [step["output"] for step in steps]
    steps += [dict(name="pool", inputs=draws, output="x", rows=1 + is_rerun)]
    figure = dict(name="figure", inputs=["x"], output="x", rows=1 + is_rerun, printed="1")
    steps += [figure | dict(iteration=str(n)) for n in range(MAX_STEPS - DRAWS - 2)]
    return steps + [figure | dict(printed=str(1 + is_rerun))]


def named_run(is_rerun):
    """Each difference has a long name of its own, so each needs its own acceptance."""
    steps = [dict(name=f"{n:0200}", rows=1 + is_rerun) for n in range(MAX_ACCEPTANCES + 1)]
    return steps + [dict(name="figure", printed="1")]


with server.running() as process:
    editor = server.Client(server.EDITOR)
    server.send_studies(editor, dict(drawn=drawn_run, named=named_run))

    reply = timed_reply(editor, "ACCEPT drawn rerun DIFFERENCE 1 Other seed")
    assert reply == f"OK 1: 0 accepted, {DRAWS} open"
    assert "  Open until its changed figures are accepted" in timed(editor, "REPORT drawn rerun")
    reply = timed_reply(editor, f"ACCEPT drawn rerun FIGURE {MAX_STEPS} Last digit")
    assert reply == f"OK 2: {DRAWS} accepted, 0 open"
    report = timed(editor, "REPORT drawn rerun")
    assert report[-1] == "Accepted: 10,000 of 10,000 differences, 1 of 1 changed figure"
    assert timed(editor, "REPORT drawn rerun ALL")[-1] == "More: ask again from difference 2"

    for n in range(1, MAX_ACCEPTANCES + 1):
        reply = editor.ask(f"ACCEPT named rerun DIFFERENCE {n} {'r' * 500}")
        assert reply == f"OK {n}: {n} accepted, {MAX_ACCEPTANCES + 1 - n} open"
    editor.ok("WITHDRAW named rerun 1")
    assert editor.ask("ACCEPT named rerun DIFFERENCE 1 One more").startswith("ERR full")
    listed = timed(editor, "ACCEPTANCES named rerun")
    assert [int(line.split(":")[0]) for line in listed] == list(range(1, MAX_ACCEPTANCES + 1))
    server.kill(process)

with server.running():
    editor = server.Client(server.EDITOR)
    assert editor.listing("ACCEPTANCES named rerun") == listed
    outcome = timed(editor, "RUNS drawn")[1]
    assert outcome.endswith("accepted with differences; 1 figure printed differently")
