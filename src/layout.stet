// Where things are in a model file. FORMAT.md describes it in full.
import ./rock { Edge, max_edge }

pub const magic = "QBM1"
pub const max_file_size = 0xffff_ffff

// The offsets of the header's fields.
pub const base_at = 4
pub const smallest_edge_at = 8
pub const levels_at = 12
pub const parent_count_at = 16
pub const leaf_count_at = 20
pub const root_link_at = 24

// The offset of the grade in a leaf, which starts with its density.
pub const grade_at = 2

// Sizes in bytes.
pub const header_size = 28
pub const link_size = 4
pub const parent_size = 8 * link_size
pub const leaf_size = 6

pub type Base = Int where -max_edge <= it <= max_edge
pub type Levels = Int where 0 <= it <= 29  // With more, even 1 mm cells make too large a cube.

// The position and size of the whole cube, in millimetres.
pub data Frame { base: Base, smallest_edge: Edge, levels: Levels }
  where Int(smallest_edge) << levels <= max_edge

pub fn Frame.edge(self) -> Edge { @smallest_edge << @levels }
