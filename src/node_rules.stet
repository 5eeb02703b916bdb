// FORMAT.md's rules for the links and leaves, for claims to use. They're about chains of links in
// the file, and don't depend on how octree.stet searches it.
import ./fault { Fault }
import ./model_file { ModelFile }

pub spec fn is_sound(file: ModelFile) -> Bool {
  has_sound_links(file)
    and (every node in 0..file.node_count() { is_reachable(file, node) })
    and (every link in 0..file.link_count() { not divides_smallest_cell(file, link) })
    and every leaf in 0..file.leaf_count {
      file.bytes.le32(grade_offset(file, leaf)) is some(grade) and grade <= 1_000_000
    }
}

// No link misses the start of a node, shares a node or is part of a loop.
pub spec fn has_sound_links(file: ModelFile) -> Bool {
  (every link in 0..file.link_count() { file.node_at(file.target(link)) is not none })
    and (every link in 0..file.link_count() {
      every other in 0..link { file.target(link) != file.target(other) }
    })
    and every links: [Int] { not is_loop(file, links) }
}

// Each kind of fault breaks one of the rules.
pub proof fn fault_is_unsound(file: ModelFile, fault: Fault) {
  claim if has_fault(file, fault) { not is_sound(file) }
}

// The file has this fault, at this position.
pub spec fn has_fault(file: ModelFile, fault: Fault) -> Bool {
  link = (fault.at - 24) / 4
  match fault.problem {
    :out_of_range(target) => has_link(file, fault.at, target) and not 28 <= target < file.bytes.size
    :inside_node(target) => has_link(file, fault.at, target)
      and 28 <= target < file.bytes.size
      and file.node_at(target) is none
    :shared_node(target, other_at) => has_link(file, fault.at, target)
      and has_link(file, other_at, target)
      and other_at != fault.at
      and file.node_at(target) is not none
    :loops_back(target) => has_link(file, fault.at, target) and closes_loop(file, link)
    :too_deep(target) => has_link(file, fault.at, target) and divides_smallest_cell(file, link)
    :unreachable => any node in 0..file.node_count() {
      fault.at == file.node_offset(node) and not is_reachable(file, node)
    }
    :bad_grade(grade) => grade > 1_000_000 and any leaf in 0..file.leaf_count {
      fault.at == grade_offset(file, leaf) and file.bytes.le32(fault.at) == grade
    }
    else => false
  }
}

// The file has this fault, and its position is that of a link.
pub spec fn has_link_fault(file: ModelFile, fault: Fault) -> Bool {
  has_fault(file, fault)
    and fault.problem is :out_of_range(_)
      | :inside_node(_)
      | :shared_node(_, _)
      | :loops_back(_)
      | :too_deep(_)
}

// There's a link at this offset, and it holds this target.
spec fn has_link(file: ModelFile, at: Int, target: u32) -> Bool {
  24 <= at < 28 + 32 * file.parent_count and at % 4 == 0 and file.bytes.le32(at) == target
}

pub spec fn grade_offset(file: ModelFile, leaf: Int) -> Int {
  28 + 32 * file.parent_count + 6 * leaf + 2
}

pub spec fn closes_loop(file: ModelFile, link: Int) -> Bool {
  any links: [Int] { is_loop(file, links) and links[links.size - 1] == link }
}

pub spec fn divides_smallest_cell(file: ModelFile, link: Int) -> Bool {
  any links: [Int] {
    is_path(file, links)
      and links[links.size - 1] == link
      and edge_at_end(file, links) == file.frame.smallest_edge
      and file.node_at(file.target(link)) is some(node)
      and node < file.parent_count
  }
}

pub spec fn is_reachable(file: ModelFile, node: Int) -> Bool {
  any links: [Int] { is_path_to(file, links, node) }
}

// The parent that a link is in. Link 0 is in the header.
pub spec fn holder(link: Int) -> Int { (link - 1) / 8 }

// Each link leads to the parent that holds the next.
pub spec fn is_chain(file: ModelFile, links: [Int]) -> Bool {
  (every link in links { 0 <= link < file.link_count() }) and every i in 1..links.size {
    links[i] >= 1 and file.target(links[i - 1]) == file.node_offset(holder(links[i]))
  }
}

pub spec fn is_loop(file: ModelFile, links: [Int]) -> Bool {
  links.size > 0
    and links[0] >= 1
    and is_chain(file, links)
    and file.target(links[links.size - 1]) == file.node_offset(holder(links[0]))
}

// A path is a chain that starts with the header's link to the root.
pub spec fn is_path(file: ModelFile, links: [Int]) -> Bool {
  links.size > 0 and links[0] == 0 and is_chain(file, links)
}

pub spec fn is_path_to(file: ModelFile, links: [Int], node: Int) -> Bool {
  is_path(file, links) and file.node_at(file.target(links[links.size - 1])) == node
}

// The edge of the cube that a path leads to.
pub spec fn edge_at_end(file: ModelFile, links: [Int]) -> Int {
  if links.size <= 1 { file.frame.edge() } else { edge_at_end(file, links[..links.size - 1]) / 2 }
}

// The elevation of that cube's base. A parent's children 4 to 7 are its upper half.
pub spec fn bottom_at_end(file: ModelFile, links: [Int]) -> Int {
  if links.size <= 1 { return file.frame.base }
  is_upper = (links[links.size - 1] - 1) % 8 >= 4
  bottom_at_end(file, links[..links.size - 1]) + if is_upper { edge_at_end(file, links) } else { 0 }
}
