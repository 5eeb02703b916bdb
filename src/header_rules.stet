// FORMAT.md's rules for the header, for claims to use. They have its own numbers, and not the
// constants in layout.stet, so that they can't share a slip with the code.
import ./fault { Fault }

pub spec fn is_sound(bytes: [u8]) -> Bool {
  has_magic(bytes)
    and has_sound_base(bytes)
    and has_sound_cube(bytes)
    and bytes.size == file_size(bytes)
    and bytes.size < 1 << 32
}

// The header has this fault, at this position.
pub spec fn has_fault(bytes: [u8], fault: Fault) -> Bool {
  if fault.problem is :not_a_model { return fault.at == 0 and not has_magic(bytes) }
  if bytes.size < 28 {
    return fault.problem is :short_header and fault.at == bytes.size
  }

  match fault.problem {
    :bad_base => fault.at == 4 and not has_sound_base(bytes)
    :bad_cube => not has_sound_cube(bytes)
      and fault.at == if has_sound_cell(bytes) { 12 } else { 8 }
    :too_large => fault.at == 16 and file_size(bytes) >= 1 << 32
    :wrong_size(expected, actual) => expected == file_size(bytes)
      and actual == bytes.size
      and expected != actual
      and fault.at == min(expected, actual)
    else => false
  }
}

pub spec fn base(bytes: [u8]) -> Int {
  stored = field(bytes, 4)
  if stored < 1 << 31 { stored } else { stored - (1 << 32) }
}

pub spec fn smallest_edge(bytes: [u8]) -> Int { field(bytes, 8) }
pub spec fn levels(bytes: [u8]) -> Int { field(bytes, 12) }
pub spec fn parent_count(bytes: [u8]) -> Int { field(bytes, 16) }
pub spec fn leaf_count(bytes: [u8]) -> Int { field(bytes, 20) }

pub spec fn cube_edge(bytes: [u8]) -> Int { smallest_edge(bytes) << levels(bytes) }

spec fn file_size(bytes: [u8]) -> Int { 28 + 32 * parent_count(bytes) + 6 * leaf_count(bytes) }

spec fn has_magic(bytes: [u8]) -> Bool { bytes.starts_with("QBM1") }

spec fn has_sound_base(bytes: [u8]) -> Bool { -1_000_000_000 <= base(bytes) <= 1_000_000_000 }

spec fn has_sound_cell(bytes: [u8]) -> Bool { 1 <= smallest_edge(bytes) <= 1_000_000_000 }

spec fn has_sound_cube(bytes: [u8]) -> Bool { 1 <= cube_edge(bytes) <= 1_000_000_000 }

// A field that's past the end counts as 0. Such a file is too short to be sound anyway.
spec fn field(bytes: [u8], at: u8) -> Int { Int(bytes.le32(at) else 0) }
