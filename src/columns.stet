// The columns that a CSV of blocks needs, the headings that they go by, and where they are.
import unicode
import ./options { BadOption }

pub type Column = x | y | z | dx | dy | dz | density | grade

// A column that isn't listed goes by its own name.
pub type Headings { renamed: List<(Column, Text)> }
  // Whatever a file's headings are, none is read as two things, unless both are sizes.
  claim every field: Text {
    every a in Column.all {
      every b in Column.all {
        if a != b and @is_heading(a, field) and @is_heading(b, field) {
          a is :dx | :dy | :dz and b is :dx | :dy | :dz
        }
      }
    }
  }

// Where each column is among a row's fields, in the order of `Column.all`. The other fields are
// notes, which are ignored.
pub data Header { field_count: Size, positions: [Size; 8] }
  where positions.all(at => at < field_count)

// `option` is the value of --columns, such as x=XC,grade=CaCO3.
pub fn Headings.parse(option: Str?) -> Headings {
  var renamed = List<(Column, Text)>()
  pairs = option else return Headings { renamed }
  for pair in pairs.split(',') {
    (name, after_name) = pair.cut('=')
    heading = (after_name else "").trim()
    if heading.is_empty() {
      fail BadOption { message: "--columns: \"{pair}\" isn't a name and a heading, as in x=XC" }
    }

    column = Column.from_name(name.trim().lower_ascii()) else fail BadOption {
      message: "--columns: \"{name}\" isn't x, y, z, dx, dy, dz, density or grade",
    }

    if renamed.any(earlier => earlier.0 == column) {
      fail BadOption { message: "--columns has {column.name} twice" }
    }

    renamed.push((column, heading))
  }

  check_sharing(renamed)
  Headings { renamed }
}

fn check_sharing(renamed: [(Column, Text)]) {
  for first in Column.all {
    if Column.all.first_where(other => clashes(first, other, renamed)) is some(second) {
      heading = heading_of(first, renamed)
      fail BadOption {
        message: "--columns: {first.name} and {second.name} can't share the column \"{heading}\"",
      }
    }
  }
}

// Only the sizes may share a column, and only with one another.
fn clashes(a: Column, b: Column, renamed: [(Column, Text)]) -> Bool {
  a != b
    and not (a.is_size() and b.is_size())
    and unicode.equals_no_case(heading_of(a, renamed), heading_of(b, renamed))
}

fn Column.is_size(self) -> Bool { self is :dx | :dy | :dz }

fn heading_of(column: Column, renamed: [(Column, Text)]) -> Str {
  if renamed.first_where(pair => pair.0 == column) is some(pair) { pair.1 } else { column.name }
}

// Whether a field of the CSV's first row names this column.
pub fn Headings.is_heading(self, column: Column, field: Str) -> Bool {
  unicode.equals_no_case(field.trim(), heading_of(column, @renamed))
}

// Names a column in a message, as in `x` or `XC (x)`.
pub fn Headings.label(self, column: Column) -> Text {
  heading = heading_of(column, @renamed)
  if heading == column.name { heading } else { "{heading} ({column.name})" }
}

pub fn Header.position(self, column: Column) -> Size { @positions[Int(column)] }
