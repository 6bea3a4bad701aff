#!/usr/bin/env python3
"""Runs the built program on long lists of aliases, each of which should take well under a second."""
import os
import subprocess

ROW_COUNT = 30000
TIME_LIMIT_SECONDS = 20


def expect_answer(rows, refused_count):
    with open("aliases.csv", "w") as file:
        file.write("former,current,town\n" + "".join(f"{a} Rd,{b} Rd,{town}\n" for a, b, town in rows))
    command = [os.environ["PROGRAM"], "ranges.csv", "addresses.csv", "--aliases", "aliases.csv"]
    done = subprocess.run(command, capture_output=True, text=True, timeout=TIME_LIMIT_SECONDS)
    assert done.returncode == (2 if refused_count else 0), done.returncode
    assert done.stderr.count("the renamings go in a circle") == refused_count


with open("ranges.csv", "w") as file:
    file.write("street,town,low,high,side,center\n")
with open("addresses.csv", "w") as file:
    file.write("number,street,town,center\n")

# Each pair of names is listed both ways round.
expect_answer([(at, at ^ 1, "") for at in range(ROW_COUNT)], ROW_COUNT)
