// Checks a model file's header, and reads its links and leaves by number.
//
// Nodes are numbered in the file's order, so the parents come first. So are links: the header's
// link to the root is first, and each parent's eight follow it without a gap. Other modules' code
// only knows that through `root_link`, `child_link` and `parent_of_link`.
//
// The claims here use FORMAT.md's own numbers, so that they don't share a slip in the constants.

import ./fault { Fault, Problem }
import ./header_rules
import ./layout { Base, Frame, Levels, header_size, leaf_size, link_size, parent_size }
import ./node_rules
import ./rock { Edge, Grade, Rock, max_edge }

pub const root_link = 0

// Returns the parent's link to its child in this octant, from 0 to 7.
pub fn child_link(parent: Int, octant: Int) -> Int { 1 + 8 * parent + octant }

// Returns the parent that a link is in, or none for the header's link to the root.
pub fn parent_of_link(link: Int) -> Int? {
  if link == root_link { none } else { (link - 1) / 8 }
}

pub type ModelFile {
  pub readonly bytes: [u8],
  pub readonly frame: Frame,
  pub readonly parent_count: Size,
  pub readonly leaf_count: Size,
}
  claim @bytes.size == header_size + @parent_count * parent_size + @leaf_count * leaf_size
  claim @bytes.size <= layout.max_file_size
  // The cube and the counts are the ones in the header.
  claim @frame.base == header_rules.base(@bytes)
  claim @frame.smallest_edge == header_rules.smallest_edge(@bytes)
  claim @frame.levels == header_rules.levels(@bytes)
  claim @parent_count == header_rules.parent_count(@bytes)
  claim @leaf_count == header_rules.leaf_count(@bytes)

pub fn ModelFile.new(bytes: [u8]) -> ModelFile {
  claim never panics
  claim terminates
  claim if succeeds { result.bytes == bytes }
  claim if succeeds { result.frame.edge() == header_rules.cube_edge(bytes) }
  claim succeeds == header_rules.is_sound(bytes)
  claim if fails fault { header_rules.has_fault(bytes, fault) }

  if not bytes.starts_with(layout.magic) { fail Fault { at: 0, problem: :not_a_model } }
  if bytes.size < header_size { fail Fault { at: bytes.size, problem: :short_header } }

  frame = read_frame(bytes)
  parent_count = Int(bytes.load_le32(layout.parent_count_at))
  leaf_count = Int(bytes.load_le32(layout.leaf_count_at))
  size = header_size + parent_count * parent_size + leaf_count * leaf_size
  if size > layout.max_file_size {
    fail Fault { at: layout.parent_count_at, problem: :too_large }
  }

  if size != bytes.size {
    fail Fault { at: min(size, bytes.size), problem: :wrong_size(size, bytes.size) }
  }

  ModelFile { bytes, frame, parent_count, leaf_count }
}

fn read_frame(bytes: [u8]) -> Frame {
  require bytes.size >= header_size

  base = Base.of(i32.wrap(bytes.load_le32(layout.base_at)))  // This is two's complement.
    else fail Fault { at: layout.base_at, problem: :bad_base }
  smallest_edge = Edge.of(bytes.load_le32(layout.smallest_edge_at))
    else fail Fault { at: layout.smallest_edge_at, problem: :bad_cube }
  bad_levels = Fault { at: layout.levels_at, problem: :bad_cube }
  levels = Levels.of(bytes.load_le32(layout.levels_at)) else fail bad_levels
  if Int(smallest_edge) << levels > max_edge { fail bad_levels }

  Frame { base, smallest_edge, levels }
}

pub fn ModelFile.node_count(self) -> Int { @parent_count + @leaf_count }

pub fn ModelFile.link_count(self) -> Int {
  // The links fill all the bytes from the root's link to the first leaf.
  claim 24 + 4 * result == @bytes.size - 6 * @leaf_count

  1 + 8 * @parent_count
}

pub fn ModelFile.node_offset(self, node: Int) -> Int {
  require 0 <= node < @node_count()
  claim result == 28 + 32 * min(node, @parent_count) + 6 * max(node - @parent_count, 0)

  if node < @parent_count {
    header_size + node * parent_size
  } else {
    @leaves_at() + (node - @parent_count) * leaf_size
  }
}

// Returns the node that starts at this offset.
pub fn ModelFile.node_at(self, offset: u32) -> Size? {
  claim if result is some(node) { node < @node_count() and @node_offset(node) == offset }
  claim if result is none {
    every node in 0..@node_count() { @node_offset(node) != offset }
  }

  if not header_size <= offset < @bytes.size { return none }
  if offset < @leaves_at() {
    within_parents = Int(offset) - header_size
    if within_parents % parent_size == 0 { within_parents / parent_size } else { none }
  } else {
    within_leaves = offset - @leaves_at()
    if within_leaves % leaf_size == 0 { @parent_count + within_leaves / leaf_size } else { none }
  }
}

pub fn ModelFile.link_offset(self, link: Int) -> Int {
  require 0 <= link < @link_count()

  layout.root_link_at + link * link_size
}

// Returns the offset that a link holds, which hasn't been checked.
pub fn ModelFile.target(self, link: Int) -> u32 {
  require 0 <= link < @link_count()

  claim @bytes.le32(24 + 4 * link) == result

  @bytes.load_le32(@link_offset(link))
}

// Returns the node that a link leads to.
pub fn ModelFile.linked_node(self, link: Int) -> Size {
  require 0 <= link < @link_count()
  claim if succeeds { @node_at(@target(link)) == result }
  claim if fails fault { node_rules.has_link_fault(self, fault) }

  target = @target(link)
  @node_at(target) else {
    is_in_range = header_size <= target < @bytes.size
    problem: Problem = if is_in_range { :inside_node(target) } else { :out_of_range(target) }
    fail Fault { at: @link_offset(link), problem }
  }
}

pub fn ModelFile.rock(self, leaf: Int) -> Rock {
  require 0 <= leaf < @leaf_count
  claim if succeeds { @has_rock(leaf, result) }
  claim if fails fault { node_rules.has_fault(self, fault) }

  start = @node_offset(@parent_count + leaf)
  stored = @bytes.load_le32(start + layout.grade_at)
  grade = Grade.of(stored)
    else fail Fault { at: start + layout.grade_at, problem: :bad_grade(stored) }
  Rock { density: @bytes.load_le16(start), grade }
}

// Whether this is the rock that FORMAT.md says the leaf holds.
pub spec fn ModelFile.has_rock(self, leaf: Int, rock: Rock) -> Bool {
  start = 28 + 32 * @parent_count + 6 * leaf
  0 <= leaf < @leaf_count
    and @bytes.le16(start) == rock.density
    and @bytes.le32(start + 2) == rock.grade
}

fn ModelFile.leaves_at(self) -> Int { header_size + @parent_count * parent_size }
