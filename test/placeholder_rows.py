#!/usr/bin/env python3
"""Runs the built program on a table from a map, in which 5,000 rows claim one listed address."""
import os
import subprocess

streets = [f"S{at} Rd" for at in range(200)]
with open("ranges.csv", "w") as file:
    file.write("street,low,high,side,center\n")
    file.writelines(f"{street},1,99,both,North\n" for street in streets * 2)
    file.write("Driveway,0,0,both,North\n" * 5000)
with open("addresses.csv", "w") as file:
    file.write("number,street,center\n")
    file.writelines(f"{number},{street},North\n" for street in streets for number in range(1, 41))
    file.write("0,Driveway,North\n")


def output(*options):
    done = subprocess.run([os.environ["PROGRAM"], "ranges.csv", "addresses.csv", *options], capture_output=True)
    assert (done.returncode, done.stderr) == (1, b""), (done.returncode, done.stderr)
    return done.stdout


report = output()
assert len(report) < 1_000_000, len(report)
assert b"  North (line 402) and North (line 403) and North (line 404) and 4,997 more  edit 201\n" in report
assert output("--csv", "addresses").splitlines()[-1].count(b"North (line ") == 5000
