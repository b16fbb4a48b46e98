#!/usr/bin/env python3
"""The highlight and the results both arrive whole and apart, wherever they're sent."""
import os
import subprocess
from pathlib import Path


def run(out, stdout):
    command = [os.environ["PROGRAM"], "--storms", "1", "-o", out]
    return subprocess.run(command, check=True, stdout=stdout, stderr=subprocess.PIPE)


results = run("cup.svg", subprocess.PIPE).stdout
highlight = Path("cup.svg").read_bytes()

os.symlink("/dev/stdout", "to-stdout")
os.symlink("printed", "to-printed")

# Standard output is a pipe or the file "printed", and each has several names.
for kind in ("pipe", "file"):
    names_of_stdout = ["/dev/stdout", "/dev/fd/1", "to-stdout"]
    if kind == "file":
        names_of_stdout += ["printed", "./printed", "to-printed"]

    for out in names_of_stdout + ["cup.svg", "new.svg", "/dev/stderr"]:
        Path("new.svg").unlink(missing_ok=True)
        with open("printed", "wb") as file:
            done = run(out, subprocess.PIPE if kind == "pipe" else file)
        printed = done.stdout if kind == "pipe" else Path("printed").read_bytes()

        if out in names_of_stdout:
            assert (printed, done.stderr) == (highlight, results), (kind, out)
        elif out == "/dev/stderr":
            assert (done.stderr, printed) == (highlight, results), (kind, out)
        else:
            assert (Path(out).read_bytes(), printed, done.stderr) == (highlight, results, b""), (kind, out)
