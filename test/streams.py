#!/usr/bin/env python3
"""Wherever the poster and standard output are sent, the poster and the report both arrive whole."""
import os
import subprocess
from pathlib import Path

COMMAND = [os.environ["PROGRAM"], "--deals", "1"]

REPORT = subprocess.run(COMMAND, check=True, capture_output=True).stdout
POSTER = Path("poster.svg").read_bytes()


def run(out, stdout):
    """Sends standard output to the named file, or down a pipe. Returns what each stream got."""
    command = COMMAND + (["-o", out] if out else [])
    if stdout is None:
        done = subprocess.run(command, check=True, capture_output=True)
        return done.stdout, done.stderr
    with open(stdout, "wb") as file:
        done = subprocess.run(command, check=True, stdout=file, stderr=subprocess.PIPE)
    return Path(stdout).read_bytes(), done.stderr


STDOUT_NAMES = ["/dev/stdout", "/dev/fd/1", "link"]
os.symlink("/dev/stdout", "link")

wrong = []
for out in [None, "show.svg", *STDOUT_NAMES]:
    for stdout in [None, "printed.txt", "poster.svg", "show.svg"]:
        saved = Path(out or "poster.svg")
        for name in ["poster.svg", "show.svg"]:
            Path(name).unlink(missing_ok=True)
        printed, errors = run(out, stdout)
        if out in STDOUT_NAMES or saved.name == stdout:
            is_right = (printed, errors) == (POSTER, REPORT)
        else:
            is_right = (saved.read_bytes(), printed, errors) == (POSTER, REPORT, b"")
        if not is_right:
            wrong.append((out, stdout))
assert not wrong, f"{len(wrong)} pairs of -o and standard output went wrong: {wrong}"

# A run that throws both away stays quiet.
assert run("/dev/null", "/dev/null") == (b"", b"")
