// Divides a cube of blocks into the fewest cells that each hold one kind of rock.
import ./block { Block, Octant, Region }
import ./rock { Rock, air }
import ./writer { Node }

pub data TooManyCells {}

data Subtree { node: Node, cell_count: Size }

// The blocks mustn't overlap, and their faces have to be on the cube's grid.
pub fn build(blocks: [Block], cube: Region, max_cells: Size) -> Node {
  subtree(blocks.filter(each => each.rock != air), cube, max_cells).node
}

// `nearby` has at least the blocks that reach into the cube, and no air.
fn subtree(nearby: [Block], cube: Region, max_cells: Size) -> Subtree {
  // One distant block leaves all the rest in one octant for many levels, so don't copy them each
  // time.
  has_all = nearby.all(each => each.region.meets(cube))
  inside: [Block] = if has_all { nearby } else { nearby.filter(each => each.region.meets(cube)) }
  if only_rock(inside, cube) is some(found) { return Subtree { node: :leaf(found), cell_count: 1 } }

  var children = List<Subtree>(), cell_count: Size = 0
  children.reserve(8)
  for octant in 0..8 {
    child = match earlier_twin(inside, cube, octant) {
      some(twin) => children[twin]
      none => subtree(inside, cube.octant(octant), max_cells - cell_count)
    }

    if child.cell_count > max_cells - cell_count { fail TooManyCells {} }
    cell_count += child.cell_count
    children.push(child)
  }

  Subtree { node: Node.of(children.map(child => child.node)), cell_count }
}

// Returns the cube's rock, if it's the same throughout. Blocks that don't overlap fill the cube if
// they have all its volume, so there's no need to divide it along the faces between them.
fn only_rock(inside: [Block], cube: Region) -> Rock? {
  first = inside.first() else return air
  if inside.any(each => each.rock != first.rock) { return none }

  filled = inside.sum(each => each.region.shared_volume(cube))
  if filled == cube.shared_volume(cube) { first.rock } else { none }
}

// Returns an earlier octant with the same contents, as there is if every block runs right through
// the cube along one axis. So the millions of cells that a fine grid puts along a block's face take
// next to no time or memory.
fn earlier_twin(inside: [Block], cube: Region, octant: Octant) -> Octant? {
  if octant % 2 == 1 and inside.all(each => each.region.x.covers(cube.x)) { return octant - 1 }
  if octant % 4 >= 2 and inside.all(each => each.region.y.covers(cube.y)) { return octant - 2 }
  if octant >= 4 and inside.all(each => each.region.z.covers(cube.z)) { return octant - 4 }

  none
}
