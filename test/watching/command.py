"""Runs the built program."""
import os
import subprocess

from .printout import Printout
from .screen import Screen


def film(*arguments):
    """The film that the command saves, and what it prints."""
    command = [os.environ["PROGRAM"], "-o", "cup.svg", *arguments]
    printed = subprocess.run(command, check=True, capture_output=True, encoding="utf-8").stdout
    printout = Printout(printed)
    assert printout.heading == ("REPLAY" if "--watch" in arguments else "HIGHLIGHT")
    assert (printout.favourite is not None) == ("--follow" in arguments)
    return Screen("cup.svg"), printout
