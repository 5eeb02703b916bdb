#!/usr/bin/env python3
"""Checks `import` on random blocks, against exact fractions and a look at every smallest cell.

It compares the summary, the saved tree as FORMAT.md says to read it, and the model's table.
"""
import itertools
import math
import os
import random
import struct
import subprocess
import sys
from fractions import Fraction

sys.dont_write_bytecode = True
from reference import check, decimal, figures, metres

AIR = (0, 0)


def rounded(value, places):
    return math.floor(value * 10**places + Fraction(1, 2))


def random_rows(rng):
    """The faces are within half a millimetre of a grid, and often exactly that far from it."""
    step = rng.choice([1, 3, 250, 5000])
    origin = [rng.randint(-limit, limit) for limit in (10**10, 20, 10**6)]
    rocks = [("0.0004", "n/a"), ("2.3455", "54.23815"), ("2.346", "54.2382"), ("2.346", "-99")]
    rocks = rng.sample(rocks + [("65.535", "100"), ("1", "")], rng.randint(1, 4))
    noise = [Fraction(-1, 2), 0, Fraction(1, 2) - Fraction(1, 10**40), Fraction(123, 1000)]
    taken = set()
    for _ in range(rng.choice([1, 3, 200])):
        spans = [sorted(rng.sample(range(7), 2)) for _ in "xyz"]
        points = set(itertools.product(*(range(*span) for span in spans)))
        if points & taken:
            continue
        taken |= points
        faces = [
            [Fraction(start + step * n + rng.choice(noise), 1000) for n in span]
            for start, span in zip(origin, spans)
        ]
        centres = [decimal((low + high) / 2, 45) for low, high in faces]
        sizes = [decimal(high - low, 45).rstrip("0") for low, high in faces]
        yield [*centres, *sizes, *rng.choice(rocks)]


def read_block(row):
    """Returns its faces, its rock, and whether its grade was filled in."""
    numbers = [Fraction(field) for field in row[:7]]
    faces = [[rounded(numbers[i] + s * numbers[i + 3] / 2, 3) for s in (-1, 1)] for i in range(3)]
    density = rounded(numbers[6], 3)
    if density == 0:
        return faces, AIR, False
    is_missing = row[7] == "" or Fraction(row[7]) < 0
    return faces, (density, 75000 if is_missing else rounded(Fraction(row[7]), 4)), is_missing


def plain_tree(rock_at, x, y, z, edge):
    if edge == 1:
        return rock_at.get((x, y, z), AIR)
    steps = itertools.product((0, edge // 2), repeat=3)
    children = [plain_tree(rock_at, x + e, y + n, z + up, edge // 2) for up, n, e in steps]
    is_uniform = isinstance(children[0], tuple) and children.count(children[0]) == 8
    return children[0] if is_uniform else children


def saved_tree(model, link_at):
    (parents,), (at,) = struct.unpack_from("<I", model, 16), struct.unpack_from("<I", model, link_at)
    if at >= 28 + 32 * parents:
        return struct.unpack_from("<HI", model, at)
    return [saved_tree(model, at + 4 * octant) for octant in range(8)]


def leaf_count(tree):
    return 1 if isinstance(tree, tuple) else sum(map(leaf_count, tree))


def check_import(rng):
    rows = list(random_rows(rng))
    blocks = [read_block(row) for row in rows]
    corner = [min(faces[axis][0] for faces, _, _ in blocks) for axis in range(3)]
    top = max(faces[2][1] for faces, _, _ in blocks)
    distances = [f - c for faces, _, _ in blocks for span, c in zip(faces, corner) for f in span]
    grid = math.gcd(*distances)
    levels = (max(distances) // grid - 1).bit_length()
    rock_at = {}
    for faces, rock, _ in blocks:
        spans = [range((a - c) // grid, (b - c) // grid) for (a, b), c in zip(faces, corner)]
        rock_at |= dict.fromkeys(itertools.product(*spans), rock)
    tree = plain_tree(rock_at, 0, 0, 0, 1 << levels)
    cells = [(corner[2] + z * grid, grid, *rock) for (_, _, z), rock in rock_at.items()]
    tonnes, grade = figures(cells, None, None, 0, 10**6)

    last_end = rng.choice(["", "\n"])
    with open("blocks.csv", "w") as file:
        file.write("x,y,z,dx,dy,dz,density,grade\n" + "\n".join(map(",".join, rows)) + last_end)
    command = [os.environ["PROGRAM"], "import", "blocks.csv", "pit.qbm", "--missing-grade", "7.5"]
    done = subprocess.run(command, capture_output=True, text=True, check=True)
    warning = f"line {len(rows) + 1} has no line end, so the file may be cut short"
    assert done.stderr == ("" if last_end else f"quarry: blocks.csv: {warning}\n"), done
    assert done.stdout.splitlines() == [
        f"Blocks: {len(blocks)}",
        f"Grades filled in: {sum(is_filled for _, _, is_filled in blocks)}",
        f"Elevations (m): {metres(corner[2])} to {metres(top)}",
        f"Grid (m): {metres(grid)}",
        f"Cells: {leaf_count(tree)}",
        f"Tonnes: {int(tonnes[:-4]):,}{tonnes[-4:]}",
        f"Grade (%): {grade or '-'}",
    ], rows

    with open("pit.qbm", "rb") as file:
        model = file.read()
    os.remove("pit.qbm")
    assert struct.unpack_from("<iII", model, 4) == (corner[2], grid, levels), rows
    assert saved_tree(model, 24) == tree, rows
    check(model, cells, sorted(rng.sample(range(corner[2] - 1, top + 2), 3)), [75000, 542382])


for seed in range(200):
    check_import(random.Random(seed))
