// Follows a model file's links to find where each leaf is, and refuses links that don't form a
// tree.
part proofs/octree

import ./fault { Fault, Problem }
import ./link_check
import ./model_file { ModelFile, child_link, parent_of_link, root_link }
import ./node_rules {
  bottom_at_end, closes_loop, edge_at_end, has_fault, has_link_fault, holder, is_chain, is_loop,
  is_path, is_path_to,
}
import ./rock { Cell, Edge, max_edge, volume }

// The space that a node fills, in millimetres, and the number of the link that leads to it.
data Cube { link: u32, bottom: i32, edge: Edge } where Int(bottom) + edge <= 2 * max_edge

// What's known of a node. A parent is `divided` once its links have been followed.
type Visit = unreached | whole(Cube) | divided(Cube)

// Returns a cell for each leaf, in the file's order.
pub fn read_cells(file: ModelFile) -> List<Cell> {
  claim never panics
  claim terminates

  // Every sound file is accepted, and no other.
  claim succeeds == node_rules.is_sound(file) by {
    if fails fault { node_rules.fault_is_unsound(file, fault) }
  }

  // A refusal names a fault that the file has, at the position that it gives.
  claim if fails fault { has_fault(file, fault) }

  // If any link is corrupt, wherever it is, the planner is sent to a link.
  claim if fails fault and not node_rules.has_sound_links(file) { has_link_fault(file, fault) }

  // In a file that's accepted, no link is out of range, shares a node or is part of a loop.
  claim if succeeds {
    every link in 0..file.link_count() { file.node_at(file.target(link)) is not none }
  }

  claim if succeeds {
    every link in 0..file.link_count() {
      every other in 0..link { file.target(link) != file.target(other) }
    }
  }

  claim if succeeds {
    every links: [Int] { not is_loop(file, links) }
  }

  // Each leaf's rock is counted once, and the cells have just the volume of the whole cube.
  claim if succeeds { result.size == file.leaf_count }
  claim if succeeds {
    every leaf, cell in result { file.has_rock(leaf, cell.rock) }
  }

  claim if succeeds {
    result.sum(cell => volume(cell.edge)) == volume(file.frame.edge())
  }

  claim if succeeds { rock.fit_in_largest_cube(result) }

  // Each cell is where the path from the root puts its leaf.
  claim if succeeds {
    every links: [Int] {
      every leaf, cell in result {
        if is_path_to(file, links, file.parent_count + leaf) {
          cell.bottom == bottom_at_end(file, links) and cell.edge == edge_at_end(file, links)
        }
      }
    }
  }

  visits = visit_nodes(file)
  prove every links: [Int] { not is_loop(file, links) } by { chain_shrinks(file, visits, links) }
  prove every node in 0..file.node_count() { node_rules.is_reachable(file, node) } by {
    if visits[node].cube() is some(cube) {
      prove is_path_to(file, path_to(file, visits, cube), node)
    }
  }

  prove every links: [Int] {
    if is_path(file, links) { ends_at_its_cube(file, visits, links) }
  } by {
    path_is_visited(file, visits, links)
  }

  var cells = List<Cell>()
  cells.reserve(file.leaf_count)
  for leaf in 0..file.leaf_count {
    invariant cells.size == leaf
    invariant cells.sum(cell => volume(cell.edge))
      == whole_volume(visits[..file.parent_count + leaf])

    :whole(cube) = visits[file.parent_count + leaf] else panic("every leaf has been reached")
    cells.push(Cell { bottom: cube.bottom, edge: cube.edge, rock: file.rock(leaf) })
  }

  cells
}

// This goes down a level at a time. A subtree that a damaged link has pulled down to a lower level
// is then first reached by its own link, so the fault is reported as sharing, and not as depth.
fn visit_nodes(file: ModelFile) -> List<Visit> {
  claim never panics
  claim terminates
  claim if fails fault { has_fault(file, fault) }
  claim if fails fault and not node_rules.has_sound_links(file) { has_link_fault(file, fault) }
  claim if succeeds { is_partial_tree(file, result) and has_root(file, result) }
  claim if succeeds {
    every node in 0..file.parent_count { result[node] is :divided(_) }
  }

  claim if succeeds {
    every node in file.parent_count..result.size { result[node] is :whole(_) }
  }

  claim if succeeds { whole_volume(result) == volume(file.frame.edge()) }

  frame = file.frame
  var visits = List.filled(file.node_count(), Visit.unreached)
  follow(file, Cube { link: root_link, bottom: i32(frame.base), edge: frame.edge() }, edit visits)

  for level in reverse 0..frame.levels {
    // The parents that wait to be divided are all of one size, and none is left after the last
    // level.
    invariant every node in 0..file.parent_count {
      if visits[node] is :whole(cube) {
        level > 0 and cube.edge == Int(frame.smallest_edge) << level
      }
    }

    divide_level(file, frame.smallest_edge << level, edit visits)
  }

  if visits.find(:unreached) is some(node) {
    prove every links: [Int] { not is_path_to(file, links, node) } by {
      path_is_visited(file, visits, links)
    }

    if find_shortcut(file, visits) is some(fault) { fail fault }
    link_check.check_all(file)
    fail Fault { at: file.node_offset(node), problem: :unreachable }
  }

  visits
}

// Divides the parents that have been reached so far, into cubes whose edge is `half`.
fn divide_level(file: ModelFile, half: Edge, edit visits: List<Visit>) {
  proved require is_partial_tree(file, visits) and has_root(file, visits)
  proved require has_divided_holders(visits)
  proved require every node in 0..file.parent_count {
    if visits[node] is :whole(cube) { cube.edge == 2 * half }
  }

  claim never panics
  claim terminates
  claim if fails fault { has_link_fault(file, fault) }
  claim if succeeds { is_partial_tree(file, visits) and has_root(file, visits) }
  claim if succeeds { has_divided_holders(visits) }
  claim if succeeds { whole_volume(visits) == whole_volume(old visits) }
  claim if succeeds {
    every node in 0..file.parent_count {
      if visits[node] is :whole(cube) { is_divisible(file, cube, half) }
    }
  }

  for parent in 0..file.parent_count {
    invariant every node in 0..file.parent_count {
      if visits[node] is :whole(cube) {
        is_divisible(file, cube, half) or (node >= parent and cube.edge == 2 * half)
      }
    }

    if visits[parent] is :whole(cube) and cube.edge == 2 * half {
      divide(file, parent, cube, edit visits)
    }
  }
}

fn divide(file: ModelFile, parent: Int, cube: Cube, edit visits: List<Visit>) {
  proved require is_partial_tree(file, visits) and has_divided_holders(visits)
  proved require 0 <= parent < file.parent_count and visits[parent] == :whole(cube)
  proved require cube.edge % 2 == 0
  claim never panics
  claim terminates
  claim if fails fault { has_link_fault(file, fault) }
  claim if succeeds {
    is_partial_tree(file, visits)
      and has_divided_holders(visits)
      and visits[parent] == :divided(cube)
  }

  claim if succeeds { whole_volume(visits) == whole_volume(old visits) }
  claim if succeeds {
    every node in 0..visits.size {
      node == parent or is_kept_or_new(file, old visits, visits, node, cube.edge / 2)
    }
  }

  for octant in 0..8 {
    invariant is_partial_tree(file, visits) and visits[parent] == :whole(cube)
    invariant whole_volume(visits) == whole_volume(old visits) + octant * volume(cube.edge / 2)
    invariant every node in 0..visits.size {
      is_kept_or_new(file, old visits, visits, node, cube.edge / 2)
    }

    invariant every link in 1 + 8 * parent..1 + 8 * parent + octant {
      leads_to_child(file, visits, link, cube)
    }

    invariant every visit in visits {
      if visit.cube() is some(child) {
        has_divided_holder(visits, child.link)
          or 1 + 8 * parent <= child.link < 1 + 8 * parent + octant
      }
    }

    edge = cube.edge / 2
    bottom = if octant < 4 { cube.bottom } else { cube.bottom + i32(edge) }
    follow(file, Cube { link: u32(child_link(parent, octant)), bottom, edge }, edit visits)
  }

  // The children take the parent's place, so the volume of the whole cubes doesn't change.
  prove volume(cube.edge) == 8 * volume(cube.edge / 2)
  visits[parent] = :divided(cube)
}

// Checks the cube's link, and gives the cube to the node that it leads to.
fn follow(file: ModelFile, cube: Cube, edit visits: List<Visit>) {
  proved require is_partial_tree(file, visits) and fits_holder(file, visits, cube)
  proved require linked_cube(file, visits, cube.link) is none
  claim never panics
  claim terminates
  claim if fails fault { has_link_fault(file, fault) }
  claim if succeeds { is_partial_tree(file, visits) }
  claim if succeeds {
    whole_volume(visits) == whole_volume(old visits) + volume(cube.edge)
  }

  claim if succeeds {
    file.node_at(file.target(cube.link)) is some(node)
      and (old visits)[node] == :unreached
      and visits == (old visits).with_item_at(node, :whole(cube))
      and (node >= file.parent_count or cube.edge != file.frame.smallest_edge)
  }

  at = file.link_offset(cube.link)
  target = file.target(cube.link)
  node = file.linked_node(cube.link)
  if visits[node].cube() is some(first) {
    if is_within(file, cube, node, visits) { fail Fault { at, problem: :loops_back(target) } }
    fail Fault { at, problem: :shared_node(target, file.link_offset(first.link)) }
  }

  if node < file.parent_count and cube.edge == file.frame.smallest_edge {
    prove is_path(file, path_to(file, visits, cube))
    fail Fault { at, problem: :too_deep(target) }
  }

  visits[node] = :whole(cube)
}

// A link that skips ahead to a node deeper in its own subtree cuts off the parents between. Returns
// that link's fault, which is more use than the position of one of those parents.
fn find_shortcut(file: ModelFile, visits: [Visit]) -> Fault? {
  proved require is_partial_tree(file, visits)
  claim if result is some(fault) { has_link_fault(file, fault) }

  for link in 0..file.link_count() {
    parent = parent_of_link(link) else continue
    if visits[parent] is not :unreached { continue }
    target = file.target(link)
    if file.node_at(target) is some(node) and visits[node].cube() is some(cube) {
      problem = Problem.shared_node(target, file.link_offset(link))
      return Fault { at: file.link_offset(cube.link), problem }
    }
  }

  none
}

// Whether the node is the cube's parent, or one of that parent's ancestors.
fn is_within(file: ModelFile, cube: Cube, node: Int, visits: [Visit]) -> Bool {
  proved require is_partial_tree(file, visits) and fits_holder(file, visits, cube)
  claim never panics
  claim terminates
  claim if result and file.node_at(file.target(cube.link)) == node { closes_loop(file, cube.link) }

  var inner = cube
  spec var links: [Int] = [Int(cube.link)]  // The chain from `inner` down to the cube.
  while parent_of_link(inner.link) is some(parent) {
    decreases max_edge - inner.edge
    invariant fits_holder(file, visits, inner)
    invariant 0 < links.size <= inner.edge and is_chain(file, links)
    invariant links[0] == inner.link and links[links.size - 1] == cube.link

    if parent == node { return true }
    inner = visits[parent].cube() else panic("only a reached parent's links are followed")
    spec links = [Int(inner.link)] + links
  }

  false
}

fn Visit.cube(self) -> Cube? {
  match self {
    :unreached => none
    :whole(cube) | :divided(cube) => cube
  }
}

// The rest is for the claims.

spec fn whole_volume(visits: [Visit]) -> Int {
  visits.sum(visit => if visit is :whole(cube) { volume(cube.edge) } else { 0 })
}

// The cube of the node that a link leads to, if that node was reached by this link.
spec fn linked_cube(file: ModelFile, visits: [Visit], link: Int) -> Cube? {
  if not 0 <= link < file.link_count() or visits.size != file.node_count() { return none }
  cube = try visits[try file.node_at(file.target(link))].cube()
  if cube.link == link { cube } else { none }
}

spec fn has_root(file: ModelFile, visits: [Visit]) -> Bool {
  linked_cube(file, visits, 0) is some(root)
    and root.bottom == file.frame.base
    and root.edge == file.frame.edge()
}

// The link leads to a cube of half the parent's edge, in the half of it that FORMAT.md says.
spec fn leads_to_child(file: ModelFile, visits: [Visit], link: Int, parent: Cube) -> Bool {
  linked_cube(file, visits, link) is some(child)
    and 2 * child.edge == parent.edge
    and child.bottom == parent.bottom + if (link - 1) % 8 < 4 { 0 } else { Int(child.edge) }
}

// The cube is the whole one, or has half the edge of the parent that holds its link.
spec fn fits_holder(file: ModelFile, visits: [Visit], cube: Cube) -> Bool {
  cube.link < file.link_count()
    and visits.size == file.node_count()
    and if cube.link == 0 {
      cube.edge == file.frame.edge()
    } else {
      visits[holder(cube.link)].cube() is some(outer) and outer.edge == 2 * cube.edge
    }
}

// What holds of the nodes that have been reached so far.
spec fn is_partial_tree(file: ModelFile, visits: [Visit]) -> Bool {
  visits.size == file.node_count()
    and (every node, visit in visits {
      if visit.cube() is some(cube) {
        fits_holder(file, visits, cube) and file.target(cube.link) == file.node_offset(node)
      }
    })
    and (every node in file.parent_count..visits.size { visits[node] is not :divided(_) })
    and (every node in 0..file.parent_count {
      if visits[node].cube() is some(cube) { cube.edge != file.frame.smallest_edge }
    })
    and every link in 1..file.link_count() {
      if visits[holder(link)] is :divided(parent) { leads_to_child(file, visits, link, parent) }
    }
}

// No link of a parent that's still whole has been followed.
spec fn has_divided_holders(visits: [Visit]) -> Bool {
  every visit in visits {
    if visit.cube() is some(cube) { has_divided_holder(visits, cube.link) }
  }
}

spec fn has_divided_holder(visits: [Visit], link: Int) -> Bool {
  link <= 0 or (holder(link) < visits.size and visits[holder(link)] is :divided(_))
}

spec fn is_divisible(file: ModelFile, cube: Cube, edge: Int) -> Bool {
  cube.edge == edge and edge != file.frame.smallest_edge
}

// The node is as it was, or has just been reached and given a cube with this edge.
spec fn is_kept_or_new(
  file: ModelFile,
  earlier: [Visit],
  now: [Visit],
  node: Int,
  edge: Int,
) -> Bool {
  if not 0 <= node < now.size or now.size != earlier.size { return false }
  now[node] == earlier[node]
    or (earlier[node] is :unreached
      and now[node] is :whole(cube)
      and (node >= file.parent_count or is_divisible(file, cube, edge)))
}
