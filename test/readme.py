#!/usr/bin/env python3
"""Runs the example in README.md, and expects what it shows."""
import os
import pathlib
import re
import subprocess

readme = (pathlib.Path(__file__).resolve().parent.parent / "README.md").read_text()
readme = readme.replace("9000", os.environ["PORT"]).replace("tmp/main", 'exec "$PROGRAM"')

# Each block of Bash, with the block of text that comes straight after it, if there is one.
(start, _), *session = re.findall(r"```bash\n(.*?)```(?:\s*```text\n(.*?)```)?", readme, re.DOTALL)
talk = session[0][0].splitlines()[0]

server = subprocess.Popen(["bash", "-c", start], stdout=subprocess.PIPE)
try:
    assert server.stdout.readline().startswith(b"listening"), "the server didn't start"
    for commands, shown in session:
        printed = subprocess.check_output(["bash", "-c", f"{talk}\n{commands}"], text=True, timeout=60)
        if shown:
            assert printed == shown, printed
        else:
            assert printed and all(line.startswith("OK") for line in printed.splitlines()), printed
finally:
    server.kill()
    server.wait()
