// Writes an octree as a model file.
import ./layout { Frame }
import ./rock { Rock }

// A parent's children are in the file's order, with the lower four first. Equal subtrees may share
// their memory, and each is still written out in full.
pub type Node = leaf(Rock) | parent(Frozen<Children>)
pub type Children = List<Node> where it.size == 8

pub fn Node.of(take children: Children) -> Node { :parent(Frozen.of(children)) }

// The two sections that follow the header. `leaves_at` is where the leaves will start in the file.
type Sections { leaves_at: Int, parents: List<u8> = [], leaves: List<u8> = [] }

pub fn encode(frame: Frame, root: Node) -> List<u8> {
  parent_count = count_parents(root)
  var sections = Sections { leaves_at: layout.header_size + parent_count * layout.parent_size }
  root_link = sections.add(root)

  var file = copy layout.magic.bytes
  file.put_le32(u32.wrap(frame.base))  // This is two's complement.
  file.put_le32(frame.smallest_edge)
  file.put_le32(u32(frame.levels))
  file.put_le32(u32(parent_count))
  file.put_le32(u32(sections.leaves.size / layout.leaf_size))
  file.put_le32(root_link)
  concat([file, sections.parents, sections.leaves])
}

fn count_parents(node: Node) -> Int {
  match node {
    :leaf(_) => 0
    :parent(children) => 1 + children.sum(child => count_parents(child))
  }
}

// Adds a node and all that's inside it, and returns the node's offset in the file.
fn Sections.add(edit self, node: Node) -> u32 {
  match node {
    :leaf(rock) => {
      start = @leaves.size
      @leaves.put_le16(rock.density)
      @leaves.put_le32(rock.grade)
      u32(@leaves_at + start)
    }
    :parent(children) => {
      start = @parents.size
      @parents.grow_by(layout.parent_size, 0)
      for octant, child in children {
        link = @add(child)
        @parents.store_le32(start + octant * layout.link_size, link)
      }

      u32(layout.header_size + start)
    }
  }
}
