#!/usr/bin/env python3
"""Checks the built program against a writer and a sum made from FORMAT.md and SPEC.md alone.

It tries random trees whose nodes are shuffled, the heaviest cube, ties, and a model of 2 million
cells. Each is checked as CSV and as a table, with all its names and totals.
"""
import os
import random
import re
import struct
import subprocess
from fractions import Fraction


def header(base, smallest_edge, levels, parents, leaves, root):
    return struct.pack("<4siIIIII", b"QBM1", base, smallest_edge, levels, parents, leaves, root)


def decimal(value, places):
    units = int(abs(value) * 10**places + Fraction(1, 2))
    return f"{'-' if value < 0 else ''}{units // 10**places}.{units % 10**places:0{places}}"


def short_decimal(units, places):
    return decimal(Fraction(units, 10**places), places).rstrip("0").rstrip(".")


def metres(mm):
    return "" if mm is None else short_decimal(mm, 3)


def figures(cells, floor, top, low, high):
    """Returns the tonnes and grade between two elevations and two grades. None is no limit.

    Each cell is (bottom in mm, edge in mm, density in kg/m3, grade in ppm).
    """
    tonnes = mineral = 0
    for bottom, edge, density, grade in cells:
        start = bottom if floor is None else max(floor, bottom)
        end = bottom + edge if top is None else min(top, bottom + edge)
        if start < end and (low <= grade < high or grade == high == 10**6):
            part = Fraction(edge, 1000) ** 3 * Fraction(density, 1000) * Fraction(end - start, edge)
            tonnes += part
            mineral += part * Fraction(grade, 10**4)
    return decimal(tonnes, 3), decimal(mineral / tonnes, 4) if tonnes else ""


def from_the_top(elevations):
    return reversed(list(zip(elevations, elevations[1:])))


def expected_csv(cells, elevations, bands):
    yield "zone,floor_m,top_m,band_from_pct,band_to_pct,tonnes,grade_pct".split(",")
    for floor, top in from_the_top([None, *elevations, None]):
        zone = "below" if floor is None else "above" if top is None else "bench"
        for low, high in bands:
            limits = [metres(floor), metres(top), short_decimal(low, 4), short_decimal(high, 4)]
            yield [zone, *limits, *figures(cells, floor, top, low, high)]


def expected_table(cells, elevations, bands):
    """Each total is worked out from the cells, and not from other rows."""
    lowest, highest = elevations[0], elevations[-1]
    sections = [(f"{metres(a)} to {metres(b)}", a, b) for a, b in from_the_top(elevations)]
    sections += [
        ("All benches", lowest, highest),
        (f"Above {metres(highest)}", highest, None),
        (f"Below {metres(lowest)}", None, lowest),
        ("Whole model", None, None),
    ]
    rows = [(f"{short_decimal(a, 4)} to {short_decimal(b, 4)}", a, b) for a, b in bands]
    if len(bands) > 1:
        rows.append(("all", 0, 10**6))

    yield ["Bench (m)", "Band (%)", "Tonnes", "Grade (%)"]
    for name, floor, top in sections:
        yield [""]
        for band, low, high in rows:
            tonnes, grade = figures(cells, floor, top, low, high)
            yield [name, band, f"{int(tonnes[:-4]):,}{tonnes[-4:]}", grade or "-"]


def check(model, cells, elevations, cutoffs):
    with open("model.qbm", "wb") as file:
        file.write(model)
    command = [os.environ["PROGRAM"], "table", "model.qbm"]
    command += ["--benches", ",".join(decimal(Fraction(mm, 1000), 3) for mm in elevations)]
    if cutoffs:
        command += ["--bands", ",".join(decimal(Fraction(ppm, 10**4), 4) for ppm in cutoffs)]
    bands = list(zip([0, *cutoffs], [*cutoffs, 10**6]))

    formats = [(["--csv"], ",", expected_csv), ([], "  +", expected_table)]
    for options, separator, expected in formats:
        output = subprocess.check_output(command + options, text=True)
        rows = [re.split(separator, line) for line in output.splitlines()]
        assert rows == list(expected(cells, elevations, bands)), (command, output)


def check_random_tree(rng):
    base, smallest_edge, levels = rng.randint(-90000, 90000), rng.randint(1, 9000), rng.randint(0, 4)
    cube_edge = smallest_edge << levels
    cutoffs = sorted(rng.sample(range(1, 10**6), 3))
    parents, cells = [], []

    def grow(bottom, edge):
        if edge > smallest_edge and rng.random() < (0.9 if edge == cube_edge else 0.4):
            half = edge // 2
            parents.append([grow(bottom + octant // 4 * half, half) for octant in range(8)])
            return "parent", len(parents) - 1
        grade = rng.choice(cutoffs + [0, 10**6, rng.randrange(10**6)])
        cells.append((bottom, edge, rng.choice([0, rng.randrange(65536)]), grade))
        return "leaf", len(cells) - 1

    root = grow(base, cube_edge)
    parent_order = rng.sample(range(len(parents)), len(parents))
    leaf_order = rng.sample(range(len(cells)), len(cells))
    offsets = {("parent", n): 28 + 32 * i for i, n in enumerate(parent_order)}
    offsets |= {("leaf", n): 28 + 32 * len(parents) + 6 * i for i, n in enumerate(leaf_order)}
    model = header(base, smallest_edge, levels, len(parents), len(cells), offsets[root])
    model += b"".join(struct.pack("<8I", *map(offsets.get, parents[n])) for n in parent_order)
    model += b"".join(struct.pack("<HI", *cells[n][2:]) for n in leaf_order)

    elevations = {rng.choice(cells)[0], *rng.sample(range(base - 9, base + cube_edge + 9), 4)}
    check(model, cells, sorted(elevations), cutoffs)
    check(model, cells, sorted(rng.sample(sorted(elevations), 2)), cutoffs[: rng.randint(0, 1)])


def check_heaviest_cube():
    cube = (10**9, 10**9, 65535, 10**6)
    model = header(cube[0], cube[1], 0, 0, 1, 28) + struct.pack("<HI", *cube[2:])
    check(model, [cube], [0, 10**9 + 1], [500000])


def check_halves():
    """The cube weighs 2.5 kg and averages 2.5 ppm, which would both round down to even."""
    cells = [(octant // 4 * 50, 50, 2500, 2 + octant % 2) for octant in range(8)]
    model = header(0, 50, 1, 1, 8, 28) + struct.pack("<8I", *range(60, 108, 6))
    model += b"".join(struct.pack("<HI", *cell[2:]) for cell in cells)
    assert figures(cells, None, None, 0, 10**6) == ("0.003", "0.0003")
    check(model, cells, [0, 100], [])


def check_full_tree(levels):
    """Every cell is 1 m of the same rock, so the answer is that of a single cube."""
    leaves = 8**levels
    parents = (leaves - 1) // 7
    leaves_at = 28 + 32 * parents
    model = header(0, 1000, levels, parents, leaves, 28)
    model += struct.pack(f"<{parents - 1}I", *range(60, leaves_at, 32))
    model += struct.pack(f"<{leaves}I", *range(leaves_at, leaves_at + 6 * leaves, 6))
    model += struct.pack("<HI", 2650, 912345) * leaves
    check(model, [(0, 1000 << levels, 2650, 912345)], list(range(2500, 120000, 7300)), [900000])


if __name__ == "__main__":
    for seed in range(200):
        check_random_tree(random.Random(seed))
    check_heaviest_cube()
    check_halves()
    check_full_tree(7)
