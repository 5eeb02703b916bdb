// Sample models, both sound and corrupt.
import ./layout { Frame }
import ./rock { Grade, Rock, air }
import ./writer { Children, Node }

pub type Sample = beds | hill | shared | looped | out_of_range

pub fn model_bytes(sample: Sample) -> List<u8> {
  match sample {
    :beds => beds()
    :hill => writer.encode(hill_frame, hill_node(0, 0, 0, 1 << hill_frame.levels))
    :shared => beds_with_last_link(layout.header_size + layout.parent_size)  // the first leaf
    :looped => beds_with_last_link(layout.header_size)                       // the root
    :out_of_range => beds_with_last_link(4096)
  }
}

// A 20 m cube on elevation 0. Its lower half is 10,000 t at 90%, and its upper half 8,000 t at 45%.
fn beds() -> List<u8> {
  lower = List.filled(4, Node.leaf(Rock { density: 2500, grade: 900_000 }))
  upper = List.filled(4, Node.leaf(Rock { density: 2000, grade: 450_000 }))
  writer.encode(Frame { base: 0, smallest_edge: 10_000, levels: 1 }, Node.of(lower + upper))
}

fn beds_with_last_link(target: u32) -> List<u8> {
  var bytes = beds()
  bytes.store_le32(layout.header_size + 7 * layout.link_size, target)
  bytes
}

// A 256 m cube of 4 m cells, on elevation 40.
const hill_frame = Frame { base: 40_000, smallest_edge: 4000, levels: 6 }

// In metres. The summit is over the middle of the cube, so it's half an edge from each side.
const hill_base = hill_frame.base / 1000
const hill_cell_edge = Int(hill_frame.smallest_edge) / 1000
const side_to_summit = Int(hill_frame.edge()) / 1000 / 2

// Returns the metres from the cube's corner to the middle of a smallest cell, along one axis.
fn middle_of(cell: Int) -> Int { hill_cell_edge * cell + hill_cell_edge / 2 }

// Returns the cube with this lowest corner and edge, which are counted in smallest cells. It's only
// divided where its rock varies.
fn hill_node(x: Int, y: Int, z: Int, edge: Int) -> Node {
  if edge == 1 {
    east = middle_of(x) - side_to_summit
    north = middle_of(y) - side_to_summit
    return :leaf(hill_rock(east, north, hill_base + middle_of(z)))
  }

  half = edge / 2
  children: Children = List.filled_by(8, octant => {
    hill_node(x + octant % 2 * half, y + octant / 2 % 2 * half, z + octant / 4 * half, half)
  })

  is_uniform = children[0] is :leaf(_) and children.all(child => child == children[0])
  if is_uniform { children[0] } else { Node.of(children) }
}

// A round hill under 5 m of soil. A bed of limestone dips to the east through it, with marl above
// and shale below, and is purest in its middle. The arguments are in metres from under the summit.
fn hill_rock(east: Int, north: Int, elevation: Int) -> Rock {
  depth = 180 - (east * east + north * north) / 400 - elevation
  above_middle = elevation - (120 - east / 5)
  if depth < 0 { return air }
  if depth < 5 { return Rock { density: 1800, grade: 50_000 } }
  if above_middle > 25 { return Rock { density: 2300, grade: 550_000 } }
  if above_middle < -25 { return Rock { density: 2450, grade: 150_000 } }

  Rock { density: 2650, grade: Grade(980_000 - 400 * above_middle * above_middle) }
}
