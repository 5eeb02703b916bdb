// The reasons for refusing a model file.

// `at` is the offset in the file of the field, link or node that is at fault.
pub data Fault { at: Int, problem: Problem }

pub type Problem =
  | not_a_model
  | short_header
  | bad_base
  | bad_cube
  | too_large
  | wrong_size(expected: Int, actual: Int)
  | bad_grade(u32)

Fault is Shown {
  fn text(self) -> Text { "byte {@at} (0x{@at.hex(1)}): {describe(@problem)}" }
}

fn describe(problem: Problem) -> Text {
  match problem {
    :not_a_model => "not a block model: it doesn't start with QBM1"
    :short_header => "the file ends inside its header"
    :bad_base => "the cube's base is more than 1,000 km from elevation 0"
    :bad_cube => "the cell size and levels don't make a cube of 1 mm to 1,000 km"
    :too_large => "the header counts more nodes than fit in 4 GiB"
    :wrong_size(expected, actual) =>
      "the file has {actual} bytes, but the header's node counts need {expected}"
    :bad_grade(grade) => "a grade of {grade} parts per million is more than 100%"
  }
}
