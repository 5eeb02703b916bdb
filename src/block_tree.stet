// Divides a cube of blocks into the fewest cells that each hold one kind of rock.
part proofs/block_tree

import ./block { Block, Octant, Point, Region, Span }
import ./grid { Fit }
import ./rock { Rock, air, max_edge }
import ./writer { Node }

pub data TooManyCells {}

data Subtree { node: Node, cell_count: Size }

pub fn build(blocks: [Block], fit: Fit, max_cells: Size) -> Node {
  proved require block.are_apart(blocks) and fit.holds(blocks)
  claim never panics except ["deep recursion"]
  claim terminates
  claim if succeeds { shows_blocks(result, fit.cube, blocks) }

  solid = blocks.filter(each => each.rock != air)
  proof apart_blocks_fill_once(blocks)
  proof grid_is_reached(blocks, fit)
  proof some_fill_once(blocks, each => each.rock != air)
  subtree(solid, fit.cube, max_cells).node
}

// `nearby` has at least the blocks that reach into the cube, and no air.
fn subtree(nearby: [Block], cube: Region, max_cells: Size) -> Subtree {
  proved require fill_once(nearby)
  proved require is_model_cube(cube) and reaches_faces(cube, nearby)
  decreases cube.x.high - cube.x.low
  claim if succeeds { shows_blocks(result.node, cube, nearby) }

  // One distant block leaves all the rest in one octant for many levels, so don't copy them each
  // time.
  has_all = nearby.all(each => each.region.meets(cube))
  inside: [Block] = if has_all { nearby } else { nearby.filter(each => each.region.meets(cube)) }
  proof some_fill_once(nearby, each => each.region.meets(cube))
  prove fill_once(inside) and reaches_faces(cube, inside)
  prove every each in inside { nearby.has(each) and each.region.meets(cube) }
  prove every each in nearby {
    if each.region.meets(cube) { inside.has(each) }
  }

  if only_rock(inside, cube) is some(found) { return Subtree { node: :leaf(found), cell_count: 1 } }

  proof mixed_cube_halves(inside, cube)
  var children = List<Subtree>(), cell_count: Size = 0
  children.reserve(8)
  for octant in 0..8 {
    invariant children.size == octant and cell_count <= max_cells
    invariant every done in 0..octant {
      shows_blocks(children[done].node, cube.octant(done), inside)
    }

    proof octant_reaches_faces(inside, cube, octant)
    child = match earlier_twin(inside, cube, octant) {
      some(twin) => children[twin]
      none => subtree(inside, cube.octant(octant), max_cells - cell_count)
    }

    prove shows_blocks(child.node, cube.octant(octant), inside) by {
      if earlier_twin(inside, cube, octant) is some(twin) {
        twins_match(child.node, inside, cube, twin, octant)
      }
    }

    if child.cell_count > max_cells - cell_count { fail TooManyCells {} }
    cell_count += child.cell_count
    children.push(child)
  }

  node = Node.of(children.map(child => child.node))
  proof octants_join(node, cube, inside)
  Subtree { node, cell_count }
}

// Returns the cube's rock, if it's the same throughout. Blocks that don't overlap fill the cube if
// they have all its volume, so there's no need to divide it along the faces between them.
fn only_rock(inside: [Block], cube: Region) -> Rock? {
  proved require fill_once(inside) and is_model_cube(cube)
  claim if result is some(found) { shows_blocks(:leaf(found), cube, inside) }
  claim if result is none {
    any each in inside { not each.region.covers(cube) }
  }

  spec corner = Point { x: cube.x.low, y: cube.y.low, z: cube.z.low }
  proof one_holder(inside, corner)
  first = inside.first() else return air
  if inside.any(each => each.rock != first.rock) { return none }

  proof volume_shows_gaps(inside, cube)
  whole = cube.shared_volume(cube)
  var filled: i128 = 0
  for at, each in inside {
    invariant filled == inside[..at].sum(done => common_volume(done.region, cube))

    prove filled <= inside.sum(other => common_volume(other.region, cube))
    filled += each.region.shared_volume(cube)
  }

  if filled == whole { first.rock } else { none }
}

// Returns an earlier octant with the same contents, as there is if every block runs right through
// the cube along one axis. So the millions of cells that a fine grid puts along a block's face take
// next to no time or memory.
fn earlier_twin(inside: [Block], cube: Region, octant: Octant) -> Octant? {
  claim if result is some(twin) { are_twins(inside, cube, twin, octant) }

  if octant % 2 == 1 and inside.all(each => each.region.x.covers(cube.x)) { return octant - 1 }
  if octant % 4 >= 2 and inside.all(each => each.region.y.covers(cube.y)) { return octant - 2 }
  if octant >= 4 and inside.all(each => each.region.z.covers(cube.z)) { return octant - 4 }

  none
}

// The rest is for the claims.

// At each point of the cube, the tree has the rock of the block that's there, or else air.
pub spec fn shows_blocks(root: Node, cube: Region, blocks: [Block]) -> Bool {
  every point: Point {
    if cube.has(point) { is_rock_at(blocks, point, rock_in(root, cube, point)) }
  }
}

spec fn is_rock_at(blocks: [Block], point: Point, found: Rock) -> Bool {
  (every each in blocks {
    if each.region.has(point) { found == each.rock }
  }) and (found == air or any each in blocks { each.region.has(point) })
}

spec fn rock_in(root: Node, cube: Region, point: Point) -> Rock {
  edge = cube.x.high - cube.x.low
  rock_at(root, edge, point.x - cube.x.low, point.y - cube.y.low, point.z - cube.z.low)
}

// The rock at these distances from a cube's corner, with the children in FORMAT.md's order.
spec fn rock_at(node: Node, edge: Int, east: Int, north: Int, up: Int) -> Rock {
  half = edge / 2
  match node {
    :leaf(found) => found
    :parent(children) => rock_at(
      children.value[Int(east >= half) + 2 * Int(north >= half) + 4 * Int(up >= half)],
      half,
      if east >= half { east - half } else { east },
      if north >= half { north - half } else { north },
      if up >= half { up - half } else { up },
    )
  }
}
