#!/usr/bin/env python3
"""Runs each example in README.md with the built program, and checks that it prints what's shown."""
import os
import re
import subprocess
import textwrap

project = os.path.join(os.path.dirname(os.path.abspath(__file__)), "..")
os.symlink(os.path.join(project, "examples"), "examples")
os.mkdir("out")
os.symlink(os.environ["PROGRAM"], "out/axsnap")

with open(os.path.join(project, "README.md"), encoding="utf-8") as file:
    examples = re.findall(r"^    \$ (.*)\n((?:    (?!\$).*\n)*)", file.read(), re.MULTILINE)

assert examples
for command, shown in examples:
    done = subprocess.run(command, shell=True, stdout=subprocess.PIPE, stderr=subprocess.STDOUT)
    assert done.stdout.decode() == textwrap.dedent(shown), (command, done.stdout)
