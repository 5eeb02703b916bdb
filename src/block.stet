// The geologist's blocks, and the boxes of space that they fill.
import ./rock { Rock, max_edge }

// In millimetres. The distance between any two fits in an Int.
pub const max_coordinate = 2_000_000_000_000_000_000
pub type Coordinate = Int where -max_coordinate <= it <= max_coordinate

// It includes `low` and not `high`, so spans that only touch don't meet.
pub data Span { low: Coordinate, high: Coordinate } where low < high

// x runs east, y north and z up.
pub data Region { x: Span, y: Span, z: Span }
pub type Axis = Int where 0 <= it <= 2
pub type Octant = Int where 0 <= it <= 7

// `line` is where the block's row starts in its file. There's room for a cube at any block's
// corner.
pub data Block { region: Region, rock: Rock, line: Size }
  where max(region.x.low, max(region.y.low, region.z.low)) <= max_coordinate - max_edge

pub fn Span.length(self) -> Int { @high - @low }

pub fn Span.middle(self) -> Coordinate { @low + @length() / 2 }

pub fn Span.meets(self, other: Span) -> Bool { @low < other.high and other.low < @high }

pub fn Span.covers(self, other: Span) -> Bool { @low <= other.low and other.high <= @high }

pub fn Span.half(self, is_upper: Bool) -> Span {
  require @high - @low >= 2

  if is_upper { Span { low: @middle(), high: @high } } else { Span { low: @low, high: @middle() } }
}

pub fn Span.shared_length(self, other: Span) -> Int {
  max(min(@high, other.high) - max(@low, other.low), 0)
}

// The axes are numbered from x to z.
pub fn Region.along(self, axis: Axis) -> Span {
  if axis == 0 { @x } else if axis == 1 { @y } else { @z }
}

pub fn Region.meets(self, other: Region) -> Bool {
  @x.meets(other.x) and @y.meets(other.y) and @z.meets(other.z)
}

pub fn Region.covers(self, other: Region) -> Bool {
  @x.covers(other.x) and @y.covers(other.y) and @z.covers(other.z)
}

// The octants are in the model file's order.
pub fn Region.octant(self, octant: Octant) -> Region {
  Region { x: @x.half(octant % 2 == 1), y: @y.half(octant % 4 >= 2), z: @z.half(octant >= 4) }
}

// In cubic millimetres.
pub fn Region.shared_volume(self, other: Region) -> i128 {
  require max(other.x.length(), max(other.y.length(), other.z.length())) <= max_edge
  claim 0 <= result <= rock.volume(max_edge)

  area = @x.shared_length(other.x) * @y.shared_length(other.y)
  i128(area) * @z.shared_length(other.z)
}

// The rest is for the claims.

pub spec data Point { x: Int, y: Int, z: Int }

pub spec fn Region.has(self, point: Point) -> Bool {
  @x.low <= point.x < @x.high and @y.low <= point.y < @y.high and @z.low <= point.z < @z.high
}

// The regions have some length in common along every axis.
pub spec fn Region.overlaps(self, other: Region) -> Bool {
  max(@x.low, other.x.low) < min(@x.high, other.x.high)
    and max(@y.low, other.y.low) < min(@y.high, other.y.high)
    and max(@z.low, other.z.low) < min(@z.high, other.z.high)
}

pub spec fn are_apart(blocks: [Block]) -> Bool {
  every i in 0..blocks.size {
    every j in 0..i { not blocks[i].region.overlaps(blocks[j].region) }
  }
}

// Each face is within the cube, and a whole number of steps from its corner.
pub spec fn are_on_grid(blocks: [Block], cube: Region, step: Int) -> Bool {
  step > 0 and every each in blocks {
    each.region.x.is_on_grid(cube.x, step)
      and each.region.y.is_on_grid(cube.y, step)
      and each.region.z.is_on_grid(cube.z, step)
  }
}

pub spec fn Span.is_on_grid(self, whole: Span, step: Int) -> Bool {
  step > 0
    and whole.low <= @low
    and @high <= whole.high
    and (@low - whole.low) % step == 0
    and (@high - whole.low) % step == 0
}

pub spec fn Region.is_cube(self, edge: Int) -> Bool {
  @x.high - @x.low == edge and @y.high - @y.low == edge and @z.high - @z.low == edge
}
