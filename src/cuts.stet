// Points that cut a scale into intervals: bench elevations cut height into layers, and cut-off
// grades cut grade into bands. Interval 0 is all that's below the first point, and the last
// interval is all from the last point up. A point belongs to the interval above it.

pub type Cuts { pub readonly points: List<Int> }
  claim every i in 0..@points.size {
    every j in 0..i { @points[j] < @points[i] }
  }

pub data Repeated { point: Int }

// The points may be in any order.
pub fn Cuts.new(points: [Int]) -> Cuts {
  claim if succeeds { is_permutation(result.points, points) }
  claim if fails repeated { points.count(point => point == repeated.point) >= 2 }

  sorted = points.sorted()
  for i in 1..sorted.size {
    if sorted[i - 1] == sorted[i] { fail Repeated { point: sorted[i] } }
  }

  Cuts { points: sorted }
}

pub fn Cuts.interval_count(self) -> Int { @points.size + 1 }

pub spec fn Cuts.is_in(self, value: Int, interval: Int) -> Bool {
  0 <= interval <= @points.size
    and (interval == 0 or @points[interval - 1] <= value)
    and (interval == @points.size or value < @points[interval])
}

pub fn Cuts.interval_of(self, value: Int) -> Size {
  claim @is_in(value, result)
  claim every other in 0..=@points.size {
    if @is_in(value, other) { other == result }
  }

  @points.partition_point(point => point <= value)
}

test "a point belongs to the interval above it" {
  cuts = Cuts([20, -10])
  expect [-11, -10, 19, 20, 21].map(value => cuts.interval_of(value)) == [0, 1, 1, 2, 2]
}

test "with no points, there's one interval" { expect Cuts([]).interval_of(7) == 0 }

test "a point can't be given twice" { expect Cuts([5, 1, 5]) fails Repeated { point: 5 } }
