// Chooses the cube and the grid for a model of some blocks.
import ./block { Block, Region, Span }
import ./layout { Base, Frame, Levels }
import ./rock { Edge, max_edge }

// `bounds` is the smallest region that holds every block. The cube shares its lowest corner.
pub data Fit { frame: Frame, cube: Region, bounds: Region }

// The format can't hold the blocks. Each case has their grid, in millimetres.
pub type Misfit = base_too_far(grid: Int) | cube_too_large(grid: Int)

pub fn fit(blocks: [Block]) -> Fit {
  require not blocks.is_empty()

  bounds = bounds_of(blocks)
  grid = grid_of(blocks, bounds)
  base = Base.of(bounds.z.low) else fail Misfit.base_too_far(grid)
  longest = max(bounds.x.length(), max(bounds.y.length(), bounds.z.length()))
  var edge = grid, levels = 0
  while edge < longest {
    edge *= 2
    levels += 1
  }

  if edge > max_edge { fail Misfit.cube_too_large(grid) }

  frame = Frame { base, smallest_edge: Edge(grid), levels: Levels(levels) }
  cube = Region {
    x: widened(bounds.x, edge),
    y: widened(bounds.y, edge),
    z: widened(bounds.z, edge),
  }

  Fit { frame, cube, bounds }
}

fn bounds_of(blocks: [Block]) -> Region {
  require not blocks.is_empty()

  var bounds = blocks[0].region
  for each in blocks {
    Region { x, y, z } = each.region
    bounds = Region { x: joined(bounds.x, x), y: joined(bounds.y, y), z: joined(bounds.z, z) }
  }

  bounds
}

// Returns the largest length that divides every face's distance from the corner.
fn grid_of(blocks: [Block], bounds: Region) -> Int {
  var grid = 0
  for each in blocks {
    grid = refined(grid, each.region.x, bounds.x)
    grid = refined(grid, each.region.y, bounds.y)
    grid = refined(grid, each.region.z, bounds.z)
  }

  grid
}

fn refined(grid: Int, span: Span, bounds: Span) -> Int {
  grid.gcd(span.low - bounds.low).gcd(span.high - bounds.low)
}

fn joined(a: Span, b: Span) -> Span { Span { low: min(a.low, b.low), high: max(a.high, b.high) } }

fn widened(span: Span, length: Int) -> Span { Span { low: span.low, high: span.low + length } }
