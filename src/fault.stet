// The reasons for refusing a model file.

// `at` is the offset in the file of the field, link or node that is at fault.
pub data Fault { at: Int, problem: Problem }

pub type Problem =
  | not_a_model
  | short_header
  | bad_base
  | bad_cube
  | too_large
  | wrong_size(expected: Int, actual: Int)
  | bad_grade(u32)
  | out_of_range(target: u32)
  | inside_node(target: u32)
  | shared_node(target: u32, other_link_at: Int)
  | loops_back(target: u32)
  | too_deep(target: u32)
  | unreachable

Fault is Shown {
  fn text(self) -> Text { "byte {@at} (0x{@at.hex(1)}): {describe(@problem)}" }
}

fn describe(problem: Problem) -> Text {
  match problem {
    :not_a_model => "not a block model: it doesn't start with QBM1"
    :short_header => "the file ends inside its header"
    :bad_base => "the cube's base is more than 1,000 km from elevation 0"
    :bad_cube => "the cell size and levels don't make a cube of 1 mm to 1,000 km"
    :too_large => "the header counts more nodes than fit in 4 GiB"
    :wrong_size(expected, actual) =>
      "the file has {actual} bytes, but the header's node counts need {expected}"
    :bad_grade(grade) => "a grade of {grade} parts per million is more than 100%"
    :out_of_range(target) => "link out of range: there are no nodes at byte {target}"
    :inside_node(target) => "misaligned link: byte {target} is in the middle of a node"
    :shared_node(target, other) =>
      "shared node: this link and the one at byte {other} both lead to byte {target}"
    :loops_back(target) => "loop: this link leads back to byte {target}, a cube that contains it"
    :too_deep(target) => "too deep: the parent at byte {target} would divide a smallest cell"
    :unreachable => "unreachable node: no chain of links leads here from the root"
  }
}
