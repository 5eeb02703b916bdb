// The lemmas that tie what the search has visited to the chains of links in the file.
part of octree

// Cubes get smaller along a chain of links, so it can't come back to where it began.
proof fn chain_shrinks(file: ModelFile, visits: [Visit], links: [Int]) {
  require is_partial_tree(file, visits)
  require every node in 0..file.parent_count { visits[node] is :divided(_) }
  claim if links.size > 0 and links[0] >= 1 and is_chain(file, links) {
    visits[holder(links[0])] is :divided(first)
      and linked_cube(file, visits, links[links.size - 1]) is some(last)
      and last.edge < first.edge
  }

  if links.size > 1 { chain_shrinks(file, visits, links[..links.size - 1]) }
}

// The path by which the search came to a cube.
spec fn path_to(file: ModelFile, visits: [Visit], cube: Cube) -> [Int] {
  require is_partial_tree(file, visits) and fits_holder(file, visits, cube)
  decreases max_edge - cube.edge
  claim is_path(file, result) and result[result.size - 1] == cube.link
  claim edge_at_end(file, result) == cube.edge
  claim result.size <= 1 + max_edge - cube.edge

  if cube.link == 0 { return [0] }
  outer = visits[holder(cube.link)].cube() else return [0]
  path_to(file, visits, outer) + [Int(cube.link)]
}

// Once each parent that was reached has been divided, every path ends at a node that was reached.
proof fn path_is_visited(file: ModelFile, visits: [Visit], links: [Int]) {
  require is_partial_tree(file, visits) and has_root(file, visits)
  require every node in 0..file.parent_count { visits[node] is not :whole(_) }
  claim if is_path(file, links) { ends_at_its_cube(file, visits, links) }

  if links.size > 1 { path_is_visited(file, visits, links[..links.size - 1]) }
}

spec fn ends_at_its_cube(file: ModelFile, visits: [Visit], links: [Int]) -> Bool {
  links.size > 0
    and linked_cube(file, visits, links[links.size - 1]) is some(cube)
    and cube.edge == edge_at_end(file, links)
    and cube.bottom == bottom_at_end(file, links)
}
