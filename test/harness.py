"""Writes captures for the speed scripts, and runs and times the built program on them.

Importing this also lets a script import examples/recorder.py.
"""
import os
import resource
import subprocess
import sys
from dataclasses import dataclass

sys.path.insert(0, os.path.join(os.path.dirname(os.path.abspath(__file__)), "..", "examples"))
from recorder import capture


@dataclass
class Run:
    exit_code: int  # This is negative if the program was stopped.
    stdout: str
    stderr: str
    seconds: float  # of the processor's time, which other scripts don't add to

    @property
    def lines(self):
        return (self.stdout + self.stderr).splitlines()


def records(batches):
    """Returns the bytes that these batches add to a capture."""
    return capture(0, None, [], batches)[len(capture(0, None, [])):]


def capture_of(nodes, batches=()):
    """Returns the bytes of a capture whose root is #0, and which begins with nothing focused."""
    return capture(0, None, nodes, batches)


def write_input(contents):
    with open("in", "wb") as file:
        file.write(contents)


def run(*args, timeout=60, cpu_limit=60):
    """Raises an error after `timeout` seconds, or stops the program once it has used `cpu_limit`."""
    before = os.times().children_user
    done = subprocess.run(
        [os.environ["PROGRAM"], *args],
        capture_output=True,
        timeout=timeout,
        preexec_fn=lambda: resource.setrlimit(resource.RLIMIT_CPU, (cpu_limit, cpu_limit)),
    )
    seconds = os.times().children_user - before
    return Run(done.returncode, done.stdout.decode(), done.stderr.decode(), seconds)
