#!/usr/bin/env python3
"""Imports a million blocks, and shapes that would take a plain search hours."""
import itertools
import os
import random
import subprocess


def check(rows, exit_code, expected):
    with open("blocks.csv", "w") as file:
        file.write("x,y,z,dx,dy,dz,density,grade\n" + "\n".join(rows))
    command = [os.environ["PROGRAM"], "import", "blocks.csv", "pit.qbm"]
    done = subprocess.run(command, capture_output=True, text=True, timeout=120)
    assert done.returncode == exit_code and expected in done.stdout + done.stderr, done
    assert os.path.exists("pit.qbm") == (exit_code == 0)
    if exit_code == 0:
        os.remove("pit.qbm")


pit = [
    f"{500005 + 10 * x},{6200005 + 10 * y},{102.5 + 5 * z},10,10,5,2.5,{(x + y + z) % 100}"
    for x, y, z in itertools.product(range(100), repeat=3)
]
random.Random(0).shuffle(pit)
check(pit, 0, "Cells: 4004288\nTonnes: 1,250,000,000.000\nGrade (%): 49.5000\n")
check(pit + [pit[500000]], 1, "line 500002 and line 1000002 overlap")
check(pit + ["499990.001,6200005,102.5,10,10,5,2.5,50"], 1, "on a grid of 0.001 m")

# Three bundles of long rods, one along each axis, so that no one axis tells the rods apart.
rods = []
for a, b in itertools.product(range(256), repeat=2):
    rods.append(f"128,{a}.5,{b}.5,256,1,1,2,50")
    rods.append(f"{256 + a}.5,128,{b}.5,1,256,1,2,50")
    rods.append(f"{a}.5,{256 + b}.5,128,1,1,256,2,50")
check(rods, 0, "Cells: 8\n")

# Sheets of one rock, each 1 mm thick and 500 km wide.
check([f"0,0,{z / 1000:.3f}5,500000,500000,0.001,2,50" for z in range(1 << 16)], 1, "50 million")
