import ./helpers { block_at }

test "one cube needs no levels, wherever it is" {
  cube = block_at((500_000_003, 500_000_010), (6_200_000_000, 6_200_000_007), (-9, -2))
  frame = Frame { base: -9, smallest_edge: 7, levels: 0 }
  expect fit([cube]) == Fit { frame, cube: cube.region, bounds: cube.region }
}

test "air and the gaps between blocks count towards the corner and the grid" {
  found = fit([block_at((0, 10), (0, 10), (0, 10)), block_at((0, 10), (14, 24), (-10, 0), 0)])
  expect found.frame == Frame { base: -10, smallest_edge: 2, levels: 4 }
  expect found.cube == block_at((0, 32), (0, 32), (-10, 22)).region
}

test "there are the fewest levels that hold every block" {
  (length, levels) = each((10, 1), (15, 2), (20, 2), (25, 3))
  expect fit([block_at((0, 5), (0, length), (0, 5))]).frame.levels == levels
}

test "the base may be 1,000 km from 0, and no more" {
  sign = each(-1, 1)
  expect fit([block_at((0, 1), (0, 1), (sign * max_edge, sign * max_edge + 1))]) succeeds

  base = sign * (max_edge + 1)
  expect fit([block_at((0, 3), (0, 3), (base, base + 3))]) fails :base_too_far(3)
}

test "the cube's edge may be 1,000 km, and no more" {
  half = (0, max_edge / 2)
  expect fit([block_at((0, max_edge), half, half)]).frame.edge() == max_edge
  expect fit([block_at((0, 1 << 29), (0, 1), (0, 1))]).frame.levels == 29
  expect fit([block_at((-1, 1 << 29), (0, 1), (0, 1))]) fails :cube_too_large(1)
  expect fit([block_at((-(1 << 60), 1 << 60), (0, 2), (0, 2))]) fails :cube_too_large(2)
}
