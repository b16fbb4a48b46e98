#!/usr/bin/env python3
"""The highlight and the results both arrive whole and apart, wherever they're sent."""
import os
import subprocess
from pathlib import Path


def run(out, stdout):
    command = [os.environ["PROGRAM"], "--storms", "1", "-o", out]
    return subprocess.run(command, check=True, stdout=stdout, stderr=subprocess.PIPE)


results = run("cup.svg", subprocess.PIPE).stdout
highlight = Path("cup.svg").read_bytes()

piped = run("/dev/stdout", subprocess.PIPE)
assert piped.stdout == highlight, f"the highlight ends with {piped.stdout[-60:]}"
assert piped.stderr == results
