// The geologist's blocks, and the boxes of space that they fill.
import ./rock { Rock }

// In millimetres. The range has room for any face that can be read, and for a cube that starts there.
pub const max_coordinate = 2_000_000_000_000_000_000
pub type Coordinate = Int where -max_coordinate <= it <= max_coordinate

// It includes `low` and not `high`, so spans that only touch don't meet.
pub data Span { low: Coordinate, high: Coordinate } where low < high

// x runs east, y north and z up.
pub data Region { x: Span, y: Span, z: Span }

// `line` is where the block's row starts in its file.
pub data Block { region: Region, rock: Rock, line: Size }
