#!/usr/bin/env python3
"""Runs the built program on a large made-up county, and checks its answers by plain lookups.

The edits are then applied from the printed CSV, and the program is run on the mended table.
--apply has to give the same rows. All of that is done with --stubs and without.
An argument sets the number of streets, each of which has about 100 addresses.
"""
import collections
import csv
import io
import os
import random
import subprocess
import sys

STREET_COUNT = int(sys.argv[1]) if len(sys.argv) > 1 else 3000
CENTERS = ["North", "South", "Harbor"]
RANGE_COLUMNS = ["street", "town", "low", "high", "side", "center"]
APPLY = [os.environ["PROGRAM"], "coded.csv", "addresses.csv", "--ignore", "esn", "--apply", "review.csv"]
rng = random.Random(1)


def make_street(name, town, blocks, ranges, addresses):
    """Adds a street that the two files spell differently, with faults in about one block in five."""
    for block in range(blocks):
        low, center = block * 100, rng.choice(CENTERS)
        for side in rng.choice([["both"], ["odd", "even"]]):
            high = low + rng.choice([99] * 18 + [70, 130])
            ranges.append([f"N {name.upper()} RD", town, low, high, side, center])
        for number in sorted(rng.sample(range(low, low + 100), 20)):
            if rng.random() < 0.005:
                center = rng.choice(CENTERS)
            addresses.append([number, f"North {name} Road", town, center])


def save(path, columns, rows):
    with open(path, "w", newline="") as file:
        csv.writer(file).writerows([columns] + rows)


def run(ranges_path, listing, exit_code, options):
    command = [os.environ["PROGRAM"], ranges_path, "addresses.csv", "--csv", listing] + options
    done = subprocess.run(command, capture_output=True, text=True)
    assert (done.returncode, done.stderr) == (exit_code, ""), (done.returncode, done.stderr)
    return list(csv.DictReader(io.StringIO(done.stdout)))


def verdicts(ranges, addresses):
    claims = collections.defaultdict(list)
    for street, town, low, high, side, center in ranges:
        for number in range(int(low), int(high) + 1):
            if side in ("both", "odd" if number % 2 else "even"):
                claims[street.split()[1], town, number].append(center)
    for number, street, town, center in addresses:
        found = claims[street.split()[1].upper(), town, number]
        if len(found) == 1:
            yield "agreeing" if found == [center] else "misrouted"
        else:
            yield "claimed twice" if found else "uncovered"


ranges, addresses = [], []
for street in range(STREET_COUNT):
    make_street(f"Mill{street // 3}", f"Town {street % 3}", 5, ranges, addresses)
make_street("Long", "Town 0", 1000, ranges, addresses)
rng.shuffle(ranges)
rng.shuffle(addresses)
save("ranges.csv", RANGE_COLUMNS, ranges)
save("addresses.csv", ["number", "street", "town", "center"], addresses)


def mend(options):
    """Checks the verdicts, the edits and --apply. Returns how many rows the new table has."""
    listed = run("ranges.csv", "addresses", 1, options)
    assert [int(row["line"]) for row in listed] == list(range(2, len(addresses) + 2))
    assert [row["verdict"] for row in listed] == list(verdicts(ranges, addresses))
    assert len({row["verdict"] for row in listed}) == 4

    steps = run("ranges.csv", "edits", 1, options)
    removed = {int(step["line"]) for step in steps if step["action"] == "remove"}
    mended = [row for line, row in enumerate(ranges, 2) if line not in removed]
    mended += [[step[name] for name in RANGE_COLUMNS] for step in steps if step["action"] == "add"]
    assert set(verdicts(mended, addresses)) == {"agreeing"}
    save("mended.csv", RANGE_COLUMNS, mended)
    assert run("mended.csv", "edits", 0, options) == []

    # Accept every edit, in a table where each center has a code of its own.
    save("coded.csv", RANGE_COLUMNS + ["esn"], [row + [CENTERS.index(row[5])] for row in ranges])
    save("review.csv", list(steps[0]), [list({**step, "accept": "y"}.values()) for step in steps])
    done = subprocess.run(APPLY + options, capture_output=True, text=True)
    assert done.returncode == 0, done.stderr
    assert done.stderr.startswith(f"rangecheck: applied {int(steps[-1]['edit']):,} edits\n"), done.stderr
    assert done.stderr.split()[-2:] == ["total", f"{len(addresses):,}"], done.stderr
    printed = list(csv.reader(io.StringIO(done.stdout)))[1:]
    assert sorted(printed) == sorted([str(cell) for cell in row + [CENTERS.index(row[5])]] for row in mended)
    return len(mended)


assert mend(["--stubs", "20"]) < mend([])

# If the table can't be written, nothing is said to have been applied.
with subprocess.Popen(APPLY, stdout=subprocess.PIPE, stderr=subprocess.PIPE, text=True) as cut_off:
    cut_off.stdout.close()
    message = cut_off.stderr.read()
assert cut_off.returncode == 3 and "incomplete" in message and "applied" not in message, message
