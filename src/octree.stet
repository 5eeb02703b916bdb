// Follows a model file's links to find where each leaf is, and refuses links that don't form a
// tree.
import ./fault { Fault }
import ./layout
import ./model_file { ModelFile }
import ./rock { Cell, Edge }

// The space that a node fills, in millimetres, and the number of the link that leads to it.
data Cube { link: u32, bottom: i32, edge: Edge }

// What's known of a node. A parent is `divided` once its links have been followed.
type Visit = unreached | whole(Cube) | divided(Cube)

// Returns a cell for each leaf, in the file's order.
pub fn read_cells(file: ModelFile) -> List<Cell> {
  visits = visit_nodes(file)
  var cells = List<Cell>()
  cells.reserve(file.leaf_count)
  for leaf in 0..file.leaf_count {
    :whole(cube) = visits[file.parent_count + leaf] else panic("every leaf has been reached")
    cells.push(Cell { bottom: cube.bottom, edge: cube.edge, rock: file.rock(leaf) })
  }

  cells
}

// This goes down a level at a time. A subtree that a damaged link has pulled down to a lower level
// is then first reached by its own link, so the fault is reported as sharing, and not as depth.
fn visit_nodes(file: ModelFile) -> List<Visit> {
  frame = file.frame
  var visits = List.filled(file.node_count(), Visit.unreached)
  root = Cube { link: 0, bottom: i32(frame.base), edge: frame.smallest_edge << frame.levels }
  follow(file, root, edit visits)

  for level in reverse 0..frame.levels {
    half: Edge = frame.smallest_edge << level
    for parent in 0..file.parent_count {
      if visits[parent] is :whole(cube) and cube.edge == 2 * half {
        divide(file, parent, cube, edit visits)
      }
    }
  }

  if visits.find(:unreached) is some(node) {
    fail Fault { at: file.node_offset(node), problem: :unreachable }
  }

  visits
}

fn divide(file: ModelFile, parent: Int, cube: Cube, edit visits: List<Visit>) {
  for octant in 0..8 { follow(file, child_cube(parent, cube, octant), edit visits) }
  visits[parent] = :divided(cube)
}

fn child_cube(parent: Int, cube: Cube, octant: Int) -> Cube {
  edge = cube.edge / 2
  bottom = if octant < 4 { cube.bottom } else { cube.bottom + i32(edge) }
  Cube { link: u32(1 + 8 * parent + octant), bottom, edge }
}

// Checks the cube's link, and gives the cube to the node that it leads to.
fn follow(file: ModelFile, cube: Cube, edit visits: List<Visit>) {
  at = file.link_offset(cube.link)
  target = file.target(cube.link)
  node = file.node_at(target) else {
    is_in_range = layout.header_size <= target < file.bytes.size
    fail Fault {
      at,
      problem: if is_in_range { :inside_node(target) } else { :out_of_range(target) },
    }
  }

  if visits[node].cube() is some(first) {
    if is_within(cube.link, node, visits) { fail Fault { at, problem: :loops_back(target) } }
    fail Fault { at, problem: :shared_node(target, file.link_offset(first.link)) }
  }

  if node < file.parent_count and cube.edge == file.frame.smallest_edge {
    fail Fault { at, problem: :too_deep(target) }
  }

  visits[node] = :whole(cube)
}

// Whether the node holds this link, or is an ancestor of the one that does.
fn is_within(link: u32, node: Int, visits: [Visit]) -> Bool {
  var above = link
  while above > 0 {
    holder = (Int(above) - 1) / 8
    if holder == node { return true }
    cube = visits[holder].cube() else panic("only a reached parent's links are followed")
    above = cube.link
  }

  false
}

fn Visit.cube(self) -> Cube? {
  match self {
    :unreached => none
    :whole(cube) | :divided(cube) => cube
  }
}
