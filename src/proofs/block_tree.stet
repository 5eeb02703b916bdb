// Why volumes show whether blocks fill a cube, and why halving it reaches every face.
part of block_tree

spec fn is_model_cube(cube: Region) -> Bool {
  cube.is_cube(cube.x.high - cube.x.low) and cube.x.high - cube.x.low <= max_edge
}

// No point is in two blocks.
spec fn fill_once(blocks: [Block]) -> Bool {
  every point: Point { blocks.count(each => each.region.has(point)) <= 1 }
}

proof fn apart_blocks_fill_once(blocks: [Block]) {
  require block.are_apart(blocks)
  claim fill_once(blocks)
}

proof fn some_fill_once(blocks: [Block], keep: fn(Block) -> Bool) {
  require fill_once(blocks)
  claim fill_once(blocks.filter(keep))
}

proof fn one_holder(blocks: [Block], point: Point) {
  require blocks.count(each => each.region.has(point)) <= 1
  claim if every each in blocks { each.region.has(point) } { blocks.size <= 1 }
}

spec fn common_length(a: Span, b: Span) -> Int { max(min(a.high, b.high) - max(a.low, b.low), 0) }

spec fn common_volume(a: Region, b: Region) -> Int {
  claim result >= 0

  common_length(a.x, b.x) * common_length(a.y, b.y) * common_length(a.z, b.z)
}

spec fn gap_volume(blocks: [Block], region: Region) -> Int {
  common_volume(region, region) - blocks.sum(each => common_volume(each.region, region))
}

spec fn is_full(blocks: [Block], region: Region) -> Bool {
  every point: Point {
    if region.has(point) {
      any each in blocks { each.region.has(point) }
    }
  }
}

// This holds for a region of one point, and so for any region that's made of two others.
proof fn volume_shows_gaps(blocks: [Block], region: Region) {
  require fill_once(blocks)
  decreases region.x.high
    - region.x.low
    + region.y.high
    - region.y.low
    + region.z.high
    - region.z.low
  claim gap_volume(blocks, region) >= 0
  claim (gap_volume(blocks, region) == 0) == is_full(blocks, region)

  if region.is_cube(1) {
    point = Point { x: region.x.low, y: region.y.low, z: region.z.low }
    unit_volume(blocks, region, point)
  } else {
    lower = piece(region, false)
    upper = piece(region, true)
    volume_shows_gaps(blocks, lower)
    volume_shows_gaps(blocks, upper)
    gaps_add(blocks, region)
  }
}

// Half of the region, along the first axis that's long enough to cut.
spec fn piece(region: Region, is_upper: Bool) -> Region {
  if region.x.high - region.x.low >= 2 { return Region { ..region, x: region.x.half(is_upper) } }
  if region.y.high - region.y.low >= 2 { return Region { ..region, y: region.y.half(is_upper) } }
  if region.z.high - region.z.low >= 2 { return Region { ..region, z: region.z.half(is_upper) } }
  region
}

proof fn unit_volume(blocks: [Block], region: Region, point: Point) {
  require region.is_cube(1) and region.has(point)
  claim blocks.sum(each => common_volume(each.region, region))
    == blocks.count(each => each.region.has(point))

  if blocks.last() is some(last) { unit_volume(blocks[..blocks.size - 1], region, point) }
}

proof fn volumes_add(other: Region, region: Region) {
  require not region.is_cube(1)
  claim common_volume(other, region)
    == common_volume(other, piece(region, false)) + common_volume(other, piece(region, true))

  if region.x.high - region.x.low >= 2 {
    lengths_add(other.x, region.x)
  } else if region.y.high - region.y.low >= 2 {
    lengths_add(other.y, region.y)
  } else {
    lengths_add(other.z, region.z)
  }
}

proof fn lengths_add(other: Span, span: Span) {
  require span.high - span.low >= 2
  claim common_length(other, span)
    == common_length(other, span.half(false)) + common_length(other, span.half(true))
}

proof fn gaps_add(blocks: [Block], region: Region) {
  require not region.is_cube(1)
  claim gap_volume(blocks, region)
    == gap_volume(blocks, piece(region, false)) + gap_volume(blocks, piece(region, true))

  if blocks.last() is some(last) {
    volumes_add(last.region, region)
    gaps_add(blocks[..blocks.size - 1], region)
  } else {
    volumes_add(region, region)
  }
}

// Exact halving of this edge ends in pieces that the face, at this distance along it, doesn't cut.
spec fn reaches(edge: Int, face: Int) -> Bool {
  decreases max(edge, 0)

  not 0 < face < edge
    or (edge % 2 == 0 and reaches(edge / 2, face) and reaches(edge / 2, face - edge / 2))
}

spec fn reaches_ends(side: Span, span: Span) -> Bool {
  reaches(side.high - side.low, span.low - side.low)
    and reaches(side.high - side.low, span.high - side.low)
}

spec fn reaches_faces(cube: Region, blocks: [Block]) -> Bool {
  every each in blocks {
    reaches_ends(cube.x, each.region.x)
      and reaches_ends(cube.y, each.region.y)
      and reaches_ends(cube.z, each.region.z)
  }
}

proof fn multiple_is_reached(step: Int, levels: Int, count: Int) {
  require step > 0 and levels >= 0
  decreases levels
  claim reaches(step << levels, count * step)

  if levels > 0 {
    multiple_is_reached(step, levels - 1, count)
    multiple_is_reached(step, levels - 1, count - (1 << (levels - 1)))
  }
}

proof fn ends_are_reached(side: Span, span: Span, step: Int, levels: Int) {
  require levels >= 0 and side.high - side.low == step << levels and span.is_on_grid(side, step)
  claim reaches_ends(side, span)

  multiple_is_reached(step, levels, (span.low - side.low) / step)
  multiple_is_reached(step, levels, (span.high - side.low) / step)
}

proof fn grid_is_reached(blocks: [Block], fit: Fit) {
  require fit.holds(blocks)
  claim reaches_faces(fit.cube, blocks)

  prove every each in blocks {
    reaches_ends(fit.cube.x, each.region.x)
      and reaches_ends(fit.cube.y, each.region.y)
      and reaches_ends(fit.cube.z, each.region.z)
  } by {
    ends_are_reached(fit.cube.x, each.region.x, fit.frame.smallest_edge, fit.frame.levels)
    ends_are_reached(fit.cube.y, each.region.y, fit.frame.smallest_edge, fit.frame.levels)
    ends_are_reached(fit.cube.z, each.region.z, fit.frame.smallest_edge, fit.frame.levels)
  }
}

proof fn mixed_cube_halves(blocks: [Block], cube: Region) {
  require is_model_cube(cube) and reaches_faces(cube, blocks)
  require any each in blocks { each.region.meets(cube) and not each.region.covers(cube) }
  claim can_halve(cube)
}

spec fn can_halve(cube: Region) -> Bool {
  is_model_cube(cube) and (cube.x.high - cube.x.low) % 2 == 0
}

proof fn octant_reaches_faces(blocks: [Block], cube: Region, octant: Octant) {
  require can_halve(cube) and reaches_faces(cube, blocks)
  claim cube.octant(octant).is_cube((cube.x.high - cube.x.low) / 2)
  claim reaches_faces(cube.octant(octant), blocks)
}

spec fn are_twins(blocks: [Block], cube: Region, twin: Int, octant: Int) -> Bool {
  (octant % 2 == 1 and twin == octant - 1 and every each in blocks { each.region.x.covers(cube.x) })
    or (octant % 4 >= 2
      and twin == octant - 2
      and every each in blocks { each.region.y.covers(cube.y) })
    or (octant >= 4
      and twin == octant - 4
      and every each in blocks { each.region.z.covers(cube.z) })
}

proof fn twins_match(node: Node, blocks: [Block], cube: Region, twin: Octant, octant: Octant) {
  require can_halve(cube) and are_twins(blocks, cube, twin, octant)
  require shows_blocks(node, cube.octant(twin), blocks)
  claim shows_blocks(node, cube.octant(octant), blocks)

  from = cube.octant(twin)
  to = cube.octant(octant)
  prove every point: Point {
    if to.has(point) { is_rock_at(blocks, point, rock_in(node, to, point)) }
  } by {
    moved = Point {
      x: point.x - to.x.low + from.x.low,
      y: point.y - to.y.low + from.y.low,
      z: point.z - to.z.low + from.z.low,
    }

    prove from.has(moved) and rock_in(node, from, moved) == rock_in(node, to, point)
    prove is_rock_at(blocks, moved, rock_in(node, from, moved))
    prove every each in blocks { each.region.has(point) == each.region.has(moved) }
  }
}

proof fn octants_join(node: Node, cube: Region, blocks: [Block]) {
  require can_halve(cube)
  require node is :parent(children) and every octant in 0..8 {
    shows_blocks(children.value[octant], cube.octant(octant), blocks)
  }

  claim shows_blocks(node, cube, blocks)
}
