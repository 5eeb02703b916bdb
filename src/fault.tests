test "each fault's message gives its position and its numbers" {
  (problem, message): (Problem, Str) = each(
    (:not_a_model, "not a block model: it doesn't start with QBM1"),
    (:short_header, "the file ends inside its header"),
    (:bad_base, "the cube's base is more than 1,000 km from elevation 0"),
    (:bad_cube, "the cell size and levels don't make a cube of 1 mm to 1,000 km"),
    (:too_large, "the header counts more nodes than fit in 4 GiB"),
    (:wrong_size(108, 109), "the file has 109 bytes, but the header's node counts need 108"),
    (:bad_grade(1_000_001), "a grade of 1000001 parts per million is more than 100%"),
    (:out_of_range(7), "link out of range: there are no nodes at byte 7"),
    (:inside_node(29), "misaligned link: byte 29 is in the middle of a node"),
    (:shared_node(60, 32), "shared node: this link and the one at byte 32 both lead to byte 60"),
    (:loops_back(28), "loop: this link leads back to byte 28, a cube that contains it"),
    (:too_deep(92), "too deep: the parent at byte 92 would divide a smallest cell"),
    (:unreachable, "unreachable node: no chain of links leads here from the root"),
  )
  fault = Fault { at: 0xffff_fff0, problem }
  expect "{fault}" == "byte 4294967280 (0xfffffff0): {message}"
}
