#!/usr/bin/env python3
"""Checks the built program against a writer and a sum made from FORMAT.md and SPEC.md alone.

It tries random trees whose nodes are shuffled, the heaviest cube, and a model of 2 million cells.
"""
import os
import random
import struct
import subprocess
from fractions import Fraction


def header(base, smallest_edge, levels, parents, leaves, root):
    return struct.pack("<4siIIIII", b"QBM1", base, smallest_edge, levels, parents, leaves, root)


def decimal(value, places):
    units = int(abs(value) * 10**places + Fraction(1, 2))
    return f"{'-' if value < 0 else ''}{units // 10**places}.{units % 10**places:0{places}}"


def expected_figures(cells, elevations, cutoffs):
    """Each cell is (bottom in mm, edge in mm, density in kg/m3, grade in ppm)."""
    floors = [-(10**12)] + elevations + [10**12]
    grades = [0] + cutoffs + [10**6 + 1]
    for floor, top in reversed(list(zip(floors, floors[1:]))):
        for low, high in zip(grades, grades[1:]):
            tonnes = mineral = 0
            for bottom, edge, density, grade in cells:
                inside = Fraction(min(top, bottom + edge) - max(floor, bottom), edge)
                if inside > 0 and low <= grade < high:
                    part = Fraction(edge, 1000) ** 3 * Fraction(density, 1000) * inside
                    tonnes += part
                    mineral += part * Fraction(grade, 10**4)
            yield [decimal(tonnes, 3), decimal(mineral / tonnes, 4) if tonnes else ""]


def check(model, cells, elevations, cutoffs):
    with open("model.qbm", "wb") as file:
        file.write(model)
    benches = ",".join(decimal(Fraction(mm, 1000), 3) for mm in elevations)
    bands = ",".join(decimal(Fraction(ppm, 10**4), 4) for ppm in cutoffs)
    command = ["table", "model.qbm", "--csv", "--benches", benches, "--bands", bands]
    output = subprocess.check_output([os.environ["PROGRAM"]] + command, text=True)
    figures = [line.split(",")[-2:] for line in output.splitlines()[1:]]
    assert figures == list(expected_figures(cells, elevations, cutoffs)), (command, output)


def check_random_tree(rng):
    base, smallest_edge, levels = rng.randint(-90000, 90000), rng.randint(1, 9000), rng.randint(0, 4)
    cube_edge = smallest_edge << levels
    cutoffs = sorted(rng.sample(range(1, 10**6), 3))
    parents, cells = [], []

    def grow(bottom, edge):
        if edge > smallest_edge and rng.random() < (0.9 if edge == cube_edge else 0.4):
            half = edge // 2
            parents.append([grow(bottom + octant // 4 * half, half) for octant in range(8)])
            return "parent", len(parents) - 1
        grade = rng.choice(cutoffs + [0, 10**6, rng.randrange(10**6)])
        cells.append((bottom, edge, rng.choice([0, rng.randrange(65536)]), grade))
        return "leaf", len(cells) - 1

    root = grow(base, cube_edge)
    parent_order = rng.sample(range(len(parents)), len(parents))
    leaf_order = rng.sample(range(len(cells)), len(cells))
    offsets = {("parent", n): 28 + 32 * i for i, n in enumerate(parent_order)}
    offsets |= {("leaf", n): 28 + 32 * len(parents) + 6 * i for i, n in enumerate(leaf_order)}
    model = header(base, smallest_edge, levels, len(parents), len(cells), offsets[root])
    model += b"".join(struct.pack("<8I", *map(offsets.get, parents[n])) for n in parent_order)
    model += b"".join(struct.pack("<HI", *cells[n][2:]) for n in leaf_order)

    elevations = {rng.choice(cells)[0], *rng.sample(range(base - 9, base + cube_edge + 9), 4)}
    check(model, cells, sorted(elevations), cutoffs)


def check_heaviest_cube():
    cube = (10**9, 10**9, 65535, 10**6)
    model = header(cube[0], cube[1], 0, 0, 1, 28) + struct.pack("<HI", *cube[2:])
    check(model, [cube], [0, 10**9 + 1], [500000])


def check_full_tree(levels):
    """Every cell is 1 m of the same rock, so the answer is that of a single cube."""
    leaves = 8**levels
    parents = (leaves - 1) // 7
    leaves_at = 28 + 32 * parents
    model = header(0, 1000, levels, parents, leaves, 28)
    model += struct.pack(f"<{parents - 1}I", *range(60, leaves_at, 32))
    model += struct.pack(f"<{leaves}I", *range(leaves_at, leaves_at + 6 * leaves, 6))
    model += struct.pack("<HI", 2650, 912345) * leaves
    check(model, [(0, 1000 << levels, 2650, 912345)], list(range(2500, 120000, 7300)), [900000])


for seed in range(200):
    check_random_tree(random.Random(seed))
check_heaviest_cube()
check_full_tree(7)
