"""Runs the built program, for the scripts that read its SVG."""
import collections
import os
import subprocess
import xml.etree.ElementTree as ElementTree

# What a run printed, both as bytes and parsed, and what it wrote to standard error.
Run = collections.namedtuple("Run", "svg root stderr")


def run(*arguments):
    done = subprocess.run([os.environ["PROGRAM"], *map(str, arguments)], capture_output=True)
    assert done.returncode == 0, f"{arguments} exited with {done.returncode}: {done.stderr.decode()}"
    return Run(done.stdout, ElementTree.fromstring(done.stdout), done.stderr)
