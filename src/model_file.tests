import ./writer { Node }

const frame = Frame { base: -1000, smallest_edge: 1000, levels: 1 }
const stone = Rock { density: 2500, grade: 900_000 }

// One parent at byte 28, and eight leaves from byte 60 to the end at 108.
fn sound_file() -> List<u8> {
  writer.encode(frame, Node.of(List.filled(8, Node.leaf(stone))))
}

fn with_number(at: Int, number: Int) -> List<u8> {
  var bytes = sound_file()
  bytes.store_le32(at, u32.wrap(number))
  bytes
}

fn header_fault(bytes: [u8]) -> Fault? {
  _ = ModelFile(bytes) catch fault { return fault }
  none
}

test "what was written is read back" {
  bytes = sound_file()
  file = ModelFile(bytes)
  expect file.frame == frame and file.parent_count == 1 and file.leaf_count == 8
  expect file.target(0) == 28 and file.target(8) == 102
  expect file.rock(7) == stone
}

test "each parent's eight links follow the root's" {
  expect parent_of_link(root_link) is none
  expect [child_link(0, 0), child_link(0, 7), child_link(1, 0)] == [1, 8, 9]
  parent = each(0..3)
  expect parent_of_link(child_link(parent, each(0..8))) == parent
}

test "only a node's first byte names it" {
  bytes = sound_file()
  file = ModelFile(bytes)
  expect List.filled_by(200, i => u32(i)).filter(offset => file.node_at(offset) is not none)
    == [28, 60, 66, 72, 78, 84, 90, 96, 102]
}

test "each header field is checked" {
  expect header_fault(with_number(0, 0)) == Fault { at: 0, problem: :not_a_model }
  expect header_fault(with_number(4, each(-1, 1) * 1_000_000_001))
    == Fault { at: 4, problem: :bad_base }
  expect header_fault(with_number(8, 0)) == Fault { at: 8, problem: :bad_cube }
  expect header_fault(with_number(12, each(20, 30, -1))) == Fault { at: 12, problem: :bad_cube }
  expect header_fault(with_number(16, -1)) == Fault { at: 16, problem: :too_large }
}

test "the limits themselves are allowed" {
  expect header_fault(with_number(4, each(-1, 1) * 1_000_000_000)) is none
  expect header_fault(with_number(8, 500_000_000)) is none
}

test "a file that's cut short or runs on is refused where that happens" {
  for size in 4..108 { expect header_fault(sound_file()[..size])?.at == size }
  expect header_fault(concat([sound_file(), "x"]))
    == Fault { at: 108, problem: :wrong_size(108, 109) }
}

test "a grade above 100% is refused" {
  bytes = with_number(68, 1_000_001)
  expect ModelFile(bytes).rock(1) fails Fault { at: 68, problem: :bad_grade(1_000_001) }
}
