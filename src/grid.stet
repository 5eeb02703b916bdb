// Chooses the cube and the grid for a model of some blocks.
import ./block { Block, Region, Span, are_on_grid }
import ./layout { Base, Frame, Levels }
import ./rock { Edge, max_edge }

// `bounds` is the smallest region that holds every block. The cube shares its lowest corner.
pub data Fit { frame: Frame, cube: Region, bounds: Region }

// The format can't hold the blocks. Each case has their grid, in millimetres.
pub type Misfit = base_too_far(grid: Int) | cube_too_large(grid: Int)

pub fn fit(blocks: [Block]) -> Fit {
  require not blocks.is_empty()
  claim never panics
  claim terminates
  claim if succeeds { result.holds(blocks) }

  // No corner is nearer, no grid is coarser, and no cube with fewer levels would hold the blocks.
  claim if succeeds {
    are_bounds(blocks, result.bounds)
      and result.cube.x.low == result.bounds.x.low
      and result.cube.y.low == result.bounds.y.low
      and result.cube.z.low == result.bounds.z.low
  }

  claim if succeeds {
    every step: Int {
      if are_on_grid(blocks, result.bounds, step) { step <= result.frame.smallest_edge }
    }
  }

  claim if succeeds and result.frame.levels > 0 {
    any axis in 0..3 { result.frame.edge() < 2 * result.bounds.along(axis).length() }
  }

  bounds = bounds_of(blocks)
  grid = grid_of(blocks, bounds)
  base = Base.of(bounds.z.low) else fail Misfit.base_too_far(grid)
  longest = max(bounds.x.length(), max(bounds.y.length(), bounds.z.length()))
  var edge = grid, levels = 0
  while edge < longest {
    invariant 0 <= levels and edge == grid << levels and edge > 0
    invariant levels == 0 or edge < 2 * longest

    edge *= 2
    levels += 1
  }

  if edge > max_edge { fail Misfit.cube_too_large(grid) }

  frame = Frame { base, smallest_edge: Edge(grid), levels: Levels(levels) }
  cube = Region {
    x: widened(bounds.x, edge),
    y: widened(bounds.y, edge),
    z: widened(bounds.z, edge),
  }

  Fit { frame, cube, bounds }
}

fn bounds_of(blocks: [Block]) -> Region {
  require not blocks.is_empty()
  claim are_bounds(blocks, result)

  var bounds = blocks[0].region
  for each in blocks {
    Region { x, y, z } = each.region
    bounds = Region { x: joined(bounds.x, x), y: joined(bounds.y, y), z: joined(bounds.z, z) }
  }

  bounds
}

// Returns the largest length that divides every face's distance from the corner.
fn grid_of(blocks: [Block], bounds: Region) -> Int {
  proved require are_bounds(blocks, bounds)
  claim are_on_grid(blocks, bounds, result)
  claim every step: Int {
    if are_on_grid(blocks, bounds, step) { step <= result }
  }

  var grid = 0
  for at, each in blocks {
    invariant grid >= 0 and (grid == 0) == (at == 0)
    invariant every step: Int {
      if step > 0 {
        (grid % step == 0) == are_on_grid(blocks[..at], bounds, step)
      }
    }

    grid = refined(grid, each.region.x, bounds.x)
    grid = refined(grid, each.region.y, bounds.y)
    grid = refined(grid, each.region.z, bounds.z)
  }

  grid
}

fn refined(grid: Int, span: Span, bounds: Span) -> Int {
  proved require grid >= 0 and bounds.covers(span)
  claim result > 0
  claim every step: Int {
    if step > 0 {
      (result % step == 0) == (grid % step == 0 and span.is_on_grid(bounds, step))
    }
  } by {
    divides_gcd(step, grid, span.low - bounds.low)
    divides_gcd(step, grid.gcd(span.low - bounds.low), span.high - bounds.low)
  }

  grid.gcd(span.low - bounds.low).gcd(span.high - bounds.low)
}

fn joined(a: Span, b: Span) -> Span { Span { low: min(a.low, b.low), high: max(a.high, b.high) } }

fn widened(span: Span, length: Int) -> Span { Span { low: span.low, high: span.low + length } }

// The rest is for the claims.

// The frame describes the cube, and the blocks are all inside it and on its grid.
pub spec fn Fit.holds(self, blocks: [Block]) -> Bool {
  @cube.z.low == @frame.base
    and @cube.is_cube(Int(@frame.smallest_edge) << @frame.levels)
    and are_on_grid(blocks, @cube, @frame.smallest_edge)
}

// Every block is inside the bounds, and some block reaches each of their faces.
spec fn are_bounds(blocks: [Block], bounds: Region) -> Bool {
  (every each in blocks { bounds.covers(each.region) }) and every axis in 0..3 {
    (any each in blocks { each.region.along(axis).low == bounds.along(axis).low })
      and any each in blocks { each.region.along(axis).high == bounds.along(axis).high }
  }
}

proof fn divides_gcd(step: Int, a: Int, b: Int) {
  require 0 <= a <= Int.max_value() and 0 <= b <= Int.max_value()
  claim if step > 0 { (a.gcd(b) % step == 0) == (a % step == 0 and b % step == 0) }
}
