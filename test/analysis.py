#!/usr/bin/env python3
"""Reruns a small real analysis with faults that machines really have, and reads the reports."""
import hashlib
import random
import sys
from concurrent.futures import ThreadPoolExecutor
from fractions import Fraction

sys.dont_write_bytecode = True
import server


def digest(keys):
    return hashlib.sha256(repr(keys).encode()).hexdigest()[:8]


def analysis(fault):
    """Returns the steps of a study of schooling and wages."""
    steps = []

    def total(values):
        result = 0.0
        for value in reversed(values) if fault == "sums" else values:
            result += value
        return result

    def table(name, inputs, rows):
        keys = [row["id"] for row in rows]
        mean = total([row["wage"] for row in rows]) / len(rows)
        steps.append(dict(name=name, inputs=inputs, output="panel", rows=len(rows),
                          members=digest(sorted(keys)), order=digest(keys),
                          decimals={"wage.mean": mean}))
        return rows

    dice = random.Random(1)
    rows = [dict(id=i, person=i // 2, school=dice.randint(8, 18)) for i in range(2000)]
    for row in rows:
        row["wage"] = 0.08 * row["school"] + dice.gauss(1, 0.5)
    table("load", [], rows)
    if fault == "chatty":
        table("recode", ["panel"], rows)

    kept = [row for row in rows if row["wage"] > (1 if fault == "filter" else 0.5)]
    table("clean", ["panel"], kept)
    ties = kept[::-1] if fault == "sort" else kept
    ordered = table("sort", ["panel"], sorted(ties, key=lambda row: row["person"]))
    people = table("dedupe", ["panel"], list({row["person"]: row for row in ordered}.values()))
    if fault == "crash":
        return steps

    slope = 0.0
    steps.append(dict(name="start", output="slope", decimals={"slope": slope}))
    for _ in range(33 if fault == "chatty" else 30):
        errors = [(row["wage"] - 1 - slope * row["school"]) * row["school"] for row in people]
        slope += total(errors) / len(people) / 250
        steps.append(dict(name="descend", inputs=["panel", "slope"], output="slope",
                          decimals={"slope": slope}))

    steps.append(dict(name="Table 1", inputs=["slope"], printed=f"{slope:.4f}"))
    return steps


def check_faults(editor):
    expected = {
        "sums": "agrees in full",
        "chatty": "agrees in full",
        "filter": 'differs, first by lost rows at step 2 "clean"',
        "sort": 'differs, first by changed ordering at step 3 "sort"',
        "crash": "incomplete",
    }

    def send(fault):
        server.Client(server.RUNNER).send_run("wages", fault, analysis(fault), fault != "crash")

    with ThreadPoolExecutor(6) as machines:
        list(machines.map(send, ["original", *expected]))
    editor.ok("AUTHOR wages original")
    lines = {line.split()[0]: line.split("): ")[1] for line in editor.listing("RUNS wages")}
    for fault, verdict in expected.items():
        assert lines[fault].split(";")[0] == verdict, (fault, lines[fault])

    assert "Rounding noise" in "\n".join(editor.listing("REPORT wages sums"))
    report = "\n".join(editor.listing("REPORT wages sort"))
    for part in ["Difference 1 of 1", 'Later: different rows at step 4', "printed digits change"]:
        assert part in report, report


def check_tolerance(editor):
    """Sets the server's arithmetic against Python's fractions, on and just around the bound."""
    dice = random.Random(2)
    pairs = []
    for _ in range(500):
        digits, exponent = dice.randint(-10**17, 10**17), dice.choice([-300, -29, -23, -17, 280])
        nudge = dice.choice([-1, 0, 1])
        rerun = digits * 10**6 + dice.choice([-1, 1]) * digits + nudge
        pairs.append((f"{digits}e{exponent}", f"{rerun}e{exponent - 6}"))

    editor.ok("STUDY bounds 1e-18 1e-6")
    for run, side in [("original", 0), ("rerun", 1)]:
        decimals = {str(i): pair[side] for i, pair in enumerate(pairs)}
        server.Client(server.RUNNER).send_run("bounds", run, [dict(name="x", decimals=decimals)])
    editor.ok("AUTHOR bounds original")
    report = editor.listing("REPORT bounds rerun")
    found = {int(line.split('"')[1]) for line in report if "beyond tolerance:" in line}

    def is_apart(a, b):
        return abs(a - b) > max(Fraction("1e-18"), Fraction("1e-6") * abs(a))

    assert found and found == {i for i, pair in enumerate(pairs) if is_apart(*map(Fraction, pair))}


with server.running() as process:
    editor = server.Client(server.EDITOR)
    editor.ok("STUDY wages 1e-12 1e-9")
    check_faults(editor)
    check_tolerance(editor)
    before = editor.listing("REPORT wages sort")
    server.kill(process)

with server.running():
    assert server.Client(server.EDITOR).listing("REPORT wages sort") == before
    print("\n".join(before))
