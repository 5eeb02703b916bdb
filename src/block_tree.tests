import random
import ./grid
import ./helpers { block_at, random_blocks }

fn tree_of(blocks: [Block], max_cells: Size = 50_000_000) -> Node {
  build(blocks, grid.fit(blocks), max_cells)
}

// The slow way: look up every smallest cell, and join eight equal leaves into one.
fn plain_tree(blocks: [Block], x: Int, y: Int, z: Int, edge: Int, smallest_edge: Int) -> Node {
  if edge == smallest_edge {
    holder = blocks.first_where(each => {
      [(each.region.x, x), (each.region.y, y), (each.region.z, z)].all(
        ((span, at)) => span.low <= at < span.high
      )
    })

    return :leaf(holder?.rock else Rock { density: 0, grade: 0 })
  }

  half = edge / 2
  var children = List<Node>()
  for up in [0, half] {
    for north in [0, half] {
      for east in [0, half] {
        children.push(plain_tree(blocks, x + east, y + north, z + up, half, smallest_edge))
      }
    }
  }

  is_uniform = children.all(child => child is :leaf(_) and child == children[0])
  if is_uniform { children[0] } else { Node.of(children) }
}

test "the tree is the one that looking up every cell gives" (seed: u32) {
  var rng = random.new(seed)
  blocks = random_blocks(edit rng)
  found = grid.fit(blocks)
  Region { x, y, z } = found.cube
  expect tree_of(blocks)
    == plain_tree(blocks, x.low, y.low, z.low, found.frame.edge(), found.frame.smallest_edge)
}

const wide = (0, 1 << 29)

test "one rock is one cell, however fine the grid" {
  expect tree_of([block_at(wide, wide, (0, 1)), block_at(wide, wide, (1, 1 << 29))])
    == :leaf(Rock { density: 2500, grade: 0 })
}

test "a model may have just the most cells" {
  floor = [block_at((0, 4), (0, 4), (0, 1))]
  expect tree_of(floor, 36) succeeds
  expect tree_of(floor, 35) fails TooManyCells {}
}

test "far too many cells are refused without making them" {
  expect tree_of([block_at(wide, wide, (0, 1))]) fails TooManyCells {}
}
