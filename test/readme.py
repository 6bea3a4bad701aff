#!/usr/bin/env python3
"""Runs each command that README.md shows after a $, and expects the output that's shown below it."""
import os
import pathlib
import re
import shutil
import subprocess
import textwrap

PROJECT = pathlib.Path(__file__).resolve().parent.parent

# A command goes on past a backslash. Its output is the rest of its block, up to the next command.
EXAMPLE = re.compile(r"^( +)\$ ((?:.*\\\n)*.*)\n((?:\1(?!\$ ).*\n|\n)*)", re.MULTILINE)

shutil.copytree(PROJECT / "example", "example")
os.makedirs("tmp", exist_ok=True)
os.symlink(os.environ["PROGRAM"], "tmp/main")

readme = (PROJECT / "README.md").read_text(encoding="utf-8")
examples = EXAMPLE.findall(readme)
assert len(examples) == readme.count("  $ ") > 0
for _, command, shown in examples:
    done = subprocess.run(command, shell=True, stdout=subprocess.PIPE, stderr=subprocess.STDOUT, text=True)
    assert done.stdout.rstrip("\n") == textwrap.dedent(shown).rstrip("\n"), (command, done.stdout)
