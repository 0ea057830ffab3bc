"""Runs the built program, $PROGRAM, in the current folder."""
import os
import subprocess
from contextlib import contextmanager
from xml.etree import ElementTree


def make_poster(*options):
    """Returns the poster that's saved as poster.svg, and the report."""
    command = [os.environ["PROGRAM"], *map(str, options)]
    printed = subprocess.run(command, check=True, capture_output=True, encoding="utf-8").stdout
    return ElementTree.parse("poster.svg").getroot(), printed


@contextmanager
def naming(options):
    """Says which options a check failed with."""
    try:
        yield
    except Exception:
        print("with", options)
        raise
