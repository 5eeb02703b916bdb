// Reads a CSV of blocks, and rounds each one to the model's units.
import csv
import ./block { Block, Coordinate, Region, Span }
import ./columns { Column, Header, Headings }
import ./numeral { Numeral }
import ./options { parse_grade }
import ./rock { Grade, Rock, air }
import ./stray_quotes

// This keeps a face in millimetres, and the distance between two, inside an Int.
const metres_limit = 1_000_000_000_000_000

const leniency = csv.Leniency { quotes: :allow_bare, trim_around_quotes: true }

pub data ReadOptions { headings: Headings, missing_grade: Grade? }
pub data BlockList { blocks: List<Block> = [], filled_grade_count: Size = 0 }
pub data BadLine { line: Size, message: Text }

type Row { line: Size, fields: [Text], header: Header, headings: read Headings }
  where fields.size == header.field_count

// The arguments are the values of --columns and --missing-grade.
pub fn ReadOptions.parse(renamed: Str?, missing_grade: Str?) -> ReadOptions {
  headings = Headings.parse(renamed)
  word = missing_grade else return ReadOptions { headings, missing_grade: none }
  ReadOptions { headings, missing_grade: parse_grade("--missing-grade", word) }
}

pub fn read_blocks(bytes: [u8], options: ReadOptions) -> BlockList {
  // Columns that are ignored may be in any encoding. In a number, such a byte is refused anyway.
  text = csv.repair(bytes.utf8_lossy(), ',', leniency)
  var reader = csv.reader(text, ','), list = BlockList {}
  if not next_row(edit reader) { return list }

  header = read_header(reader.row, reader.line, options.headings)
  while next_row(edit reader) {
    check_row(reader.row, reader.line, header)
    row = Row { line: reader.line, fields: reader.row, header, headings: options.headings }
    region = Region { x: row.span(:x, :dx), y: row.span(:y, :dy), z: row.span(:z, :dz) }
    (found, is_filled_in) = row.rock(options.missing_grade)
    list.blocks.push(Block { region, rock: found, line: row.line })
    if is_filled_in { list.filled_grade_count += 1 }
  }

  list
}

// Returns the last line's number if it has no line end. That's the only sign of a file that was cut
// short inside its last value.
pub fn unended_line(bytes: [u8]) -> Int? {
  if bytes.ends_with("\n") { none } else { bytes.count(byte => byte == '\n') + 1 }
}

// The reader skips empty lines, and this skips a spreadsheet's empty rows and lines of spaces too.
fn next_row(edit reader: csv.Reader) -> Bool {
  loop {
    has_row = reader.next() catch e { fail BadLine { line: e.line, message: "{e.kind.message()}" } }
    if not has_row { return false }
    if not reader.row.all(field => field.is_blank()) { return true }
  }
}

fn read_header(fields: [Text], line: Size, headings: Headings) -> Header {
  // This comes first, since a stray quote may have swallowed some of the headings too.
  if stray_quotes.has_row_in_one_field(fields, fields.size) { fail quote_refusal(line) }
  header = find_columns(fields, line, headings)
  if stray_quotes.could_be_header_and_block(fields, header) { fail quote_refusal(line) }

  header
}

fn find_columns(fields: [Text], line: Size, headings: Headings) -> Header {
  var positions: [Size; 8] = [0; 8]
  for column in Column.all {
    first = fields.find_where(field => headings.is_heading(column, field))
      else fail BadLine { line, message: "column {headings.label(column)} is absent" }
    if fields[first + 1..].any(field => headings.is_heading(column, field)) {
      fail BadLine { line, message: "column {headings.label(column)} is there twice" }
    }

    positions[Int(column)] = first
  }

  Header { field_count: fields.size, positions }
}

// A stray quote is blamed ahead of the wrong count of fields that it may leave.
fn check_row(fields: [Text], line: Size, header: Header) {
  if stray_quotes.may_have_joined_rows(fields, header) { fail quote_refusal(line) }
  if fields.size != header.field_count {
    fail BadLine { line, message: "expected {header.field_count} fields, but found {fields.size}" }
  }
}

fn quote_refusal(line: Size) -> BadLine {
  BadLine { line, message: "a quote may have swallowed rows" }
}

fn Row.span(self, centre_column: Column, size_column: Column) -> Span {
  centre = @metres(centre_column)
  size = @metres(size_column)
  low = Coordinate(centre.rounded_with(-1, size, 3))
  high = Coordinate(centre.rounded_with(1, size, 3))
  if low >= high {
    fail @refusal(size_column, "leaves the block with no volume")
  }

  Span { low, high }
}

// Also returns whether the grade was filled in.
fn Row.rock(self, missing_grade: Grade?) -> (Rock, Bool) {
  density =
    u16.of(@number(:density).rounded(3)) else fail @refusal(:density, "isn't from 0 to 65.535")
  if density == 0 { return (air, false) }
  if @grade() is some(grade) { return (Rock { density, grade }, false) }

  grade = missing_grade
    else fail @refusal(:grade, "is a missing grade, which --missing-grade can fill in")
  (Rock { density, grade }, true)
}

// Returns none if the grade is missing.
fn Row.grade(self) -> Grade? {
  if @field(:grade).is_empty() { return none }
  units = @number(:grade).rounded(4)
  if units < 0 { return none }

  Grade.of(units) else fail @refusal(:grade, "is more than 100")
}

fn Row.metres(self, column: Column) -> Numeral {
  claim if succeeds { result.whole < metres_limit }

  number = @number(column)
  if number.whole >= metres_limit { fail @refusal(column, "is out of range") }
  number
}

fn Row.number(self, column: Column) -> Numeral {
  Numeral.read(@field(column)) else fail @refusal(column, "isn't a plain decimal number")
}

fn Row.field(self, column: Column) -> Str { @fields[@header.position(column)].trim() }

fn Row.refusal(self, column: Column, reason: Str) -> BadLine {
  BadLine {
    line: @line,
    message: "column {@headings.label(column)}: \"{@field(column)}\" {reason}",
  }
}
