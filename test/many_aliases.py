#!/usr/bin/env python3
"""Runs the built program on long lists of aliases, each of which should take well under a second."""
import os
import subprocess

ROW_COUNT = 30000
TIME_LIMIT_SECONDS = 20


def expect_answer(rows, refused_count):
    with open("aliases.csv", "w") as file:
        file.write("former,current,town\n" + "".join(f"{a} Rd,{b} Rd,{town}\n" for a, b, town in rows))
    command = [os.environ["PROGRAM"], "ranges.csv", "addresses.csv", "--aliases", "aliases.csv"]
    done = subprocess.run(command, capture_output=True, text=True, timeout=TIME_LIMIT_SECONDS)
    assert done.returncode == (2 if refused_count else 0), done.returncode
    assert done.stderr.count("its current name is the former name on line") == refused_count


with open("ranges.csv", "w") as file:
    file.write("street,town,low,high,side,center\nMill Rd,Ash,1,9,odd,North\n")
with open("addresses.csv", "w") as file:
    file.write("number,street,town,center\n1,Mill Rd,Ash,North\n")

# Each pair of names is listed both ways round.
expect_answer([(at, at ^ 1, "") for at in range(ROW_COUNT)], ROW_COUNT)

# A street is renamed a few times. Whatever its last renaming leads to, and in whichever towns,
# the time that it takes mustn't depend on the rest of the list.
for length in (3, 10):
    for towns in ([""], ["Ash"], ["Ash", "Elm", "Fir"]):
        for ending in ("current", "first", "second"):
            rows = []
            for street in range(ROW_COUNT // length):
                names = [f"{street}x{step}" for step in range(length)]
                names.append({"current": f"{street}", "first": names[0], "second": names[1]}[ending])
                rows += [(a, b, towns[street % len(towns)]) for a, b in zip(names, names[1:])]
            expect_answer(rows, ROW_COUNT - (ROW_COUNT // length if ending == "current" else 0))

# Many names become one, which many towns rename again. Each line is named, but not each pair.
half = ROW_COUNT // 2
onward = [("Hub", "Spoke", f"Town {at}") for at in range(half)]
expect_answer([(at, "Hub", "") for at in range(half)] + onward, ROW_COUNT - 1)

# There's no chain if the two renamings are in different towns.
expect_answer([("Old", "Hub", f"Village {at}") for at in range(half)] + onward, 0)
