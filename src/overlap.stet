// Finds two blocks that overlap, without comparing every pair. It divides space as a segment tree
// does, one axis after another, so it stays quick whatever the blocks' shapes and the grid are.
import ./block { Axis, Block, Coordinate, Span, max_coordinate }

pub data Overlap { first_line: Size, second_line: Size }

const whole_axis = Span { low: -max_coordinate, high: max_coordinate }

// With this few blocks in one group, comparing every pair is quicker than dividing further.
const few_blocks = 8

// Tests pass a smaller `few`, so that a short list is divided too.
pub fn check(blocks: [Block], few: Size = few_blocks) {
  all = List.filled_by(blocks.size, at => at)
  Search { blocks, few }.divide(all, all, 0, whole_axis)
}

// Its methods compare two groups of blocks, which are given as positions in `blocks`.
type Search { blocks: [Block], few: Size }

// Each of these blocks reaches into the window along this axis. Along the earlier axes, each one on
// the left is known to meet each one on the right.
fn Search.divide(self, left: [Int], right: [Int], axis: Axis, window: Span) {
  if min(left.size, right.size) <= @few { return @compare_pairs(left, right) }

  // A block that covers the window meets all the others along this axis.
  left_partial = left.filter(at => not @span(at, axis).covers(window))
  right_partial = right.filter(at => not @span(at, axis).covers(window))
  @next_axis(left.filter(at => @span(at, axis).covers(window)), right, axis)
  @next_axis(left_partial, right.filter(at => @span(at, axis).covers(window)), axis)
  if left_partial.is_empty() { return }

  cut = @face_near_middle(left_partial, axis, window)
  @narrow(left_partial, right_partial, axis, Span { low: window.low, high: cut })
  @narrow(left_partial, right_partial, axis, Span { low: cut, high: window.high })
}

fn Search.narrow(self, left: [Int], right: [Int], axis: Axis, window: Span) {
  left_within = left.filter(at => @span(at, axis).meets(window))
  right_within = right.filter(at => @span(at, axis).meets(window))
  @divide(left_within, right_within, axis, window)
}

// After the last axis, any two different blocks overlap, so few pairs are compared.
fn Search.next_axis(self, left: [Int], right: [Int], axis: Axis) {
  if axis == 2 { @compare_pairs(left, right) } else { @divide(left, right, axis + 1, whole_axis) }
}

// A cut at a face, unlike one at the very middle, splits no block of a regular model.
fn Search.face_near_middle(self, group: [Int], axis: Axis, window: Span) -> Coordinate {
  middle = window.middle()
  var nearest = middle, distance = window.length()
  for at in group {
    span = @span(at, axis)
    for face in [span.low, span.high] {
      if window.low < face < window.high and (face - middle).abs() < distance {
        nearest = face
        distance = (face - middle).abs()
      }
    }
  }

  nearest
}

fn Search.compare_pairs(self, left: [Int], right: [Int]) {
  for i in left {
    for j in right {
      if i != j and @blocks[i].region.meets(@blocks[j].region) {
        fail Overlap { first_line: @blocks[min(i, j)].line, second_line: @blocks[max(i, j)].line }
      }
    }
  }
}

fn Search.span(self, at: Int, axis: Axis) -> Span { @blocks[at].region.along(axis) }
