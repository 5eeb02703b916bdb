// Finds two blocks that overlap, without comparing every pair. It divides space as a segment tree
// does, one axis after another, so it stays quick whatever the blocks' shapes and the grid are.
import ./block { Axis, Block, Coordinate, Span, max_coordinate }

pub data Overlap { first_line: Size, second_line: Size }

const whole_axis = Span { low: -max_coordinate, high: max_coordinate }

// With this few blocks in one group, comparing every pair is quicker than dividing further.
const few_blocks = 8

// Tests pass a smaller `few`, so that a short list is divided too.
pub fn check(blocks: [Block], few: Size = few_blocks) {
  claim never panics except ["deep recursion"]
  claim terminates
  claim succeeds == block.are_apart(blocks)
  claim if fails found { has_overlap(blocks, found) }

  all = List.filled_by(blocks.size, at => at)
  Search { blocks, few }.divide(all, all, 0, whole_axis)
}

// Its methods compare two groups of blocks, which are given as positions in `blocks`.
type Search { blocks: [Block], few: Size }

// Each of these blocks reaches into the window along this axis. Along the earlier axes, each one on
// the left is known to meet each one on the right.
fn Search.divide(self, left: [Int], right: [Int], axis: Axis, window: Span) {
  proved require @is_group(left) and @is_group(right)
  proved require @all_meet(left, axis, window) and @all_meet(right, axis, window)
  decreases (2 - axis, window.high - window.low, 0)
  claim if fails found { has_overlap(@blocks, found) }
  claim if succeeds { @are_apart(left, right) }

  if min(left.size, right.size) <= @few { return @compare_pairs(left, right) }

  // A block that covers the window meets all the others along this axis.
  (left_covering, left_partial) = @split(left, axis, window)
  (right_covering, right_partial) = @split(right, axis, window)
  @next_axis(left_covering, right, axis)
  @next_axis(left_partial, right_covering, axis)
  if left_partial.is_empty() { return }

  cut = @face_near_middle(left_partial, axis, window)
  @narrow(left_partial, right_partial, axis, Span { low: window.low, high: cut })
  @narrow(left_partial, right_partial, axis, Span { low: cut, high: window.high })
}

// Returns the blocks that cover the window, and then the rest.
fn Search.split(self, group: [Int], axis: Axis, window: Span) -> (List<Int>, List<Int>) {
  proved require @all_meet(group, axis, window)
  claim every at in group { result.0.has(at) or result.1.has(at) }
  claim @is_group(result.0) and @all_meet(result.1, axis, window)
  claim every at in result.1 { not @span(at, axis).covers(window) }

  var covering = List<Int>(), partial = List<Int>()
  for at in group {
    if @span(at, axis).covers(window) { covering.push(at) } else { partial.push(at) }
  }

  (covering, partial)
}

fn Search.narrow(self, left: [Int], right: [Int], axis: Axis, window: Span) {
  proved require @is_group(left) and @is_group(right)
  decreases (2 - axis, window.high - window.low, 1)
  claim if fails found { has_overlap(@blocks, found) }
  claim if succeeds {
    every i in left {
      every j in right {
        if @span(i, axis).meets(window) and @span(j, axis).meets(window) { @is_apart(i, j) }
      }
    }
  }

  left_within = left.filter(at => @span(at, axis).meets(window))
  right_within = right.filter(at => @span(at, axis).meets(window))
  prove every at in left {
    if @span(at, axis).meets(window) { left_within.has(at) }
  }

  prove every at in right {
    if @span(at, axis).meets(window) { right_within.has(at) }
  }

  @divide(left_within, right_within, axis, window)
}

// After the last axis, any two different blocks overlap, so few pairs are compared.
fn Search.next_axis(self, left: [Int], right: [Int], axis: Axis) {
  proved require @is_group(left) and @is_group(right)
  decreases (2 - axis, 0, 0)
  claim if fails found { has_overlap(@blocks, found) }
  claim if succeeds { @are_apart(left, right) }

  if axis == 2 { @compare_pairs(left, right) } else { @divide(left, right, axis + 1, whole_axis) }
}

// A cut at a face, unlike one at the very middle, splits no block of a regular model.
fn Search.face_near_middle(self, group: [Int], axis: Axis, window: Span) -> Coordinate {
  proved require @is_group(group) and window.length() >= 2
  claim window.low < result < window.high

  middle = window.middle()
  var nearest = middle, distance = window.length()
  for at in group {
    span = @span(at, axis)
    for face in [span.low, span.high] {
      if window.low < face < window.high and (face - middle).abs() < distance {
        nearest = face
        distance = (face - middle).abs()
      }
    }
  }

  nearest
}

fn Search.compare_pairs(self, left: [Int], right: [Int]) {
  proved require @is_group(left) and @is_group(right)
  claim if fails found { has_overlap(@blocks, found) }
  claim if succeeds { @are_apart(left, right) }

  for i in left {
    for j in right {
      if i != j and @blocks[i].region.meets(@blocks[j].region) {
        fail Overlap { first_line: @blocks[min(i, j)].line, second_line: @blocks[max(i, j)].line }
      }
    }
  }
}

fn Search.span(self, at: Int, axis: Axis) -> Span { @blocks[at].region.along(axis) }

// The rest is for the claims.

spec fn has_overlap(blocks: [Block], found: Overlap) -> Bool {
  any second in 0..blocks.size {
    any first in 0..second {
      blocks[first].line == found.first_line
        and blocks[second].line == found.second_line
        and blocks[second].region.overlaps(blocks[first].region)
    }
  }
}

spec fn Search.is_group(self, group: [Int]) -> Bool {
  every at in group { 0 <= at < @blocks.size }
}

spec fn Search.all_meet(self, group: [Int], axis: Axis, window: Span) -> Bool {
  every at in group { 0 <= at < @blocks.size and @span(at, axis).meets(window) }
}

spec fn Search.is_apart(self, i: Int, j: Int) -> Bool {
  0 <= i < @blocks.size
    and 0 <= j < @blocks.size
    and (i == j or not @blocks[i].region.overlaps(@blocks[j].region))
}

spec fn Search.are_apart(self, left: [Int], right: [Int]) -> Bool {
  every i in left {
    every j in right { @is_apart(i, j) }
  }
}
