// The geologist's blocks, and the boxes of space that they fill.
import ./rock { Rock }

// In millimetres. The range has room for any face that can be read, and for a cube that starts
// there.
pub const max_coordinate = 2_000_000_000_000_000_000
pub type Coordinate = Int where -max_coordinate <= it <= max_coordinate

// It includes `low` and not `high`, so spans that only touch don't meet.
pub data Span { low: Coordinate, high: Coordinate } where low < high

// x runs east, y north and z up.
pub data Region { x: Span, y: Span, z: Span }
pub type Axis = Int where 0 <= it <= 2

// `line` is where the block's row starts in its file.
pub data Block { region: Region, rock: Rock, line: Size }

pub fn Span.length(self) -> Int { @high - @low }

pub fn Span.middle(self) -> Coordinate { @low + @length() / 2 }

pub fn Span.meets(self, other: Span) -> Bool { @low < other.high and other.low < @high }

pub fn Span.covers(self, other: Span) -> Bool { @low <= other.low and other.high <= @high }

// The axes are numbered from x to z.
pub fn Region.along(self, axis: Axis) -> Span {
  if axis == 0 { @x } else if axis == 1 { @y } else { @z }
}

pub fn Region.meets(self, other: Region) -> Bool {
  @x.meets(other.x) and @y.meets(other.y) and @z.meets(other.z)
}

pub fn Region.covers(self, other: Region) -> Bool {
  @x.covers(other.x) and @y.covers(other.y) and @z.covers(other.z)
}
