import random
import ./helpers { block_at, random_block, random_blocks, shares_space }

test "an overlap is found just when comparing every pair finds one" (seed: u32) {
  var rng = random.new(seed)
  var blocks = random_blocks(edit rng)
  few = Size(each(0, 1, few_blocks))
  expect check(blocks, few) succeeds

  extra = random_block(edit rng, 999)
  hit_lines = blocks.filter(other => shares_space(extra, other)).map(other => other.line)
  blocks.insert(rng.below(blocks.size + 1), extra)
  check(blocks, few) catch e {
    expect max(e.first_line, e.second_line) == 999
    expect hit_lines.has(min(e.first_line, e.second_line))
    return
  }

  expect hit_lines.is_empty()
}

test "identical blocks of air overlap" {
  blocks = List.filled_by(100, line => Block { ..block_at((0, 5), (0, 5), (0, 5), 0), line })
  expect check(blocks) fails Overlap { first_line: 0, second_line: 1 }
}
