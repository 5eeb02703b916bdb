import ./fault { Problem }
import ./layout { Frame }
import ./rock { Rock }
import ./writer { Node }

fn stone(density: u16) -> Node { :leaf(Rock { density, grade: 0 }) }

// The root is at byte 28. Its first and last children are parents, at 60 and 92. The leaves run
// from 124 to the end, at 256.
fn sound_file() -> List<u8> {
  var children = List.filled(8, stone(1))
  children[0] = Node.of(List.filled(8, stone(2)))
  children[7] = Node.of(List.filled(8, stone(3)))
  writer.encode(Frame { base: -10, smallest_edge: 5, levels: 2 }, Node.of(children))
}

fn fault_in(bytes: [u8]) -> Fault? {
  _ = read_cells(ModelFile(bytes)) catch fault { return fault }
  none
}

// Stores each number at its offset in the sound file, and returns the fault that is then found.
fn fault_after(changes: [(Int, u32)]) -> Fault? {
  var bytes = sound_file()
  for (at, number) in changes { bytes.store_le32(at, number) }
  fault_in(bytes)
}

fn expect_link_fault(at: Int, target: u32, problem: Problem) {
  expect fault_after([(at, target)]) == Fault { at, problem }
}

test "the first four children are the lower half" {
  cells = read_cells(ModelFile(sound_file()))
  expect cells.map(cell => Int(cell.bottom))
    == [-10, -10, -10, -10, -5, -5, -5, -5, -10, -10, -10, 0, 0, 0, 0, 0, 0, 0, 5, 5, 5, 5]
  expect cells.all(cell => cell.edge == if cell.rock.density == 1 { 10 } else { 5 })
}

test "a link out of range is refused" {
  target = u32(each(0, 27, 256, 0xffff_ffff))
  expect_link_fault(each(24, 32, 120), target, :out_of_range(target))
}

test "a link into the middle of a node is refused" {
  target = u32(each(29, 32, 125, 255))
  expect_link_fault(64, target, :inside_node(target))
}

test "a link back to its own parent or an ancestor is a loop" {
  expect_link_fault(32, 28, :loops_back(28))
  expect_link_fault(64, 60, :loops_back(60))
  expect_link_fault(120, 28, :loops_back(28))
}

test "a shared leaf or parent is refused, with both links" {
  expect_link_fault(64, 124, :shared_node(124, 60))
  expect_link_fault(56, 60, :shared_node(60, 28))
  expect_link_fault(64, 92, :shared_node(92, 56))
}

test "a link that skips a level is named, and not the parent that it cuts off" {
  expect_link_fault(24, 60, :shared_node(60, 28))
  expect_link_fault(28, 130, :shared_node(130, 64))
}

test "a smallest cell can't be divided" {
  expect fault_after([(12, 1)]) == Fault { at: 28, problem: :too_deep(60) }
  expect fault_after([(12, 0)]) == Fault { at: 24, problem: :too_deep(28) }
}

test "rock that the root doesn't lead to is refused" {
  var bytes = concat([sound_file(), [u8(0); 6]])
  bytes.store_le32(20, 23)
  expect fault_in(bytes) == Fault { at: 256, problem: :unreachable }
}

test "a loop that the root doesn't lead to is refused, with its link's position" {
  // The parent at 60 is now its own child, and the root has that child's place.
  expect fault_after([(28, 124), (60, 60)]) == Fault { at: 60, problem: :loops_back(60) }

  // The parent at 92 is its own child. The one at 60 hangs from it, and has nothing wrong with it.
  expect fault_after([(28, 208), (92, 60), (56, 214), (96, 92)])
    == Fault { at: 96, problem: :loops_back(92) }

  // The root and its first child lead to each other, and the header leads to a leaf.
  expect fault_after([(24, 130), (64, 28)]) == Fault { at: 64, problem: :loops_back(28) }
}

test "a bad link is named, even in a parent that no link leads to" {
  (target, problem): (u32, Problem) =
    each((4096, :out_of_range(4096)), (125, :inside_node(125)), (124, :shared_node(124, 60)))
  expect fault_after([(28, 130), (64, target)]) == Fault { at: 64, problem }
}

test "a loop is named before a stray leaf" {
  var bytes = concat([sound_file(), [u8(0); 6]])
  for (at, number) in [(20, 23), (56, 214), (96, 92)] { bytes.store_le32(at, u32(number)) }
  expect fault_in(bytes) == Fault { at: 96, problem: :loops_back(92) }
}

test "of two faults, the one nearer the root is reported" {
  // The parent at 92 is now the root, and the one at 28 its child, so the deeper fault comes first
  // in the file.
  expect fault_after([(24, 92), (28, 1), (92, 28), (96, 2)])
    == Fault { at: 96, problem: :out_of_range(2) }
}

test "a file with no nodes is refused" {
  var bytes = copy sound_file()[..28]
  bytes[16..24].fill(0)
  expect fault_in(bytes) == Fault { at: 24, problem: :out_of_range(28) }
}

test "every change to a single link is refused, with that link's position" {
  sound = sound_file()
  for at in 24..124 by 4 {
    for target in 0..260 {
      if target == sound.load_le32(at) { continue }
      expect fault_after([(at, u32(target))]) is some(fault)
        and (fault.at == at or fault.problem == :shared_node(u32(target), at))
    }
  }
}

test "the nodes may be in any order" {
  // The root changes places with its last child.
  sound = sound_file()
  var bytes = concat([sound[..28], sound[92..124], sound[60..92], sound[28..60], sound[124..]])
  bytes.store_le32(24, 92)
  bytes.store_le32(120, 28)
  expect read_cells(ModelFile(bytes)) == read_cells(ModelFile(sound))
}

test "the deepest tree, at the highest base, is read" {
  var root = stone(1)
  for _ in 0..29 { root = Node.of(List.filled(7, stone(1)) + [root]) }
  bytes = writer.encode(Frame { base: 1_000_000_000, smallest_edge: 1, levels: 29 }, root)
  expect read_cells(ModelFile(bytes)).last()?.top() == 1_000_000_000 + (1 << 29)
}
