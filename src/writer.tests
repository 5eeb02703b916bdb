import codec

test "the example in FORMAT.md" {
  stone = Node.leaf(Rock { density: 2500, grade: 900_000 })
  air = Node.leaf(Rock { density: 0, grade: 0 })
  root = Node.of([stone, stone, stone, stone, air, air, air, air])
  expect codec.hex(encode(Frame { base: -1000, smallest_edge: 1000, levels: 1 }, root))
    == "51424d31"
      + "18fcffff"
      + "e803000001000000"
      + "0100000008000000"
      + "1c000000"
      + "3c00000042000000480000004e000000540000005a0000006000000066000000"
      + "c409a0bb0d00".repeat(4)
      + "000000000000".repeat(4)
}

test "the root may be a leaf" {
  file =
    encode(Frame { base: 0, smallest_edge: 1, levels: 0 }, :leaf(Rock { density: 1, grade: 2 }))
  expect codec.hex(file[16..]) == "0000000001000000" + "1c000000" + "010002000000"
}
