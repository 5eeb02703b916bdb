// A stray quote, such as a ditto mark, opens a field that runs on to the next quote. That can join
// several rows into one that's valid CSV, and has the right number of fields. There are two signs:
// - One field holds a line break, and a whole row's commas.
// - The lines could be read as more blocks than they should hold. This finds several stray quotes
//   that share out a row's commas, so that no one field has enough.
import csv
import ./columns { Column, Header }
import ./numeral { Numeral }

const line_breaks = ascii_set("\r\n")

// Whether a row below the header shows either sign. Most have no line break, and need no more work.
pub fn may_have_joined_rows(fields: [Text], header: Header) -> Bool {
  fields.any(has_line_break)
    and (has_row_in_one_field(fields, header.field_count) or could_be_two_blocks(fields, header))
}

// The first sign. It doesn't need the columns, so it can be asked of a header that's missing some.
pub fn has_row_in_one_field(fields: [Text], field_count: Size) -> Bool {
  fields.any(field => has_line_break(field) and field.count(",") >= commas_in_row(field_count))
}

// The second sign, in the header, which should hold no block.
pub fn could_be_header_and_block(fields: [Text], header: Header) -> Bool {
  fields.any(has_line_break) and count_joined_blocks(fields, header) >= 1
}

// The second sign, in a row that should be one block.
fn could_be_two_blocks(fields: [Text], header: Header) -> Bool {
  count_joined_blocks(fields, header) >= 2
}

fn has_line_break(field: Str) -> Bool { field.find_in(line_breaks) is not none }

fn commas_in_row(field_count: Size) -> Int { field_count - 1 }

// The most blocks that could be in these fields, if they're really two or more rows.
fn count_joined_blocks(fields: [Text], header: Header) -> Size {
  var text = ""
  csv.add_exact_row(edit text, fields, ',')

  // Joining two rows keeps the commas of both, so with fewer than that, nothing was joined. Sound
  // notes may have just as many, which is why the blocks' numbers are looked for too.
  if text.count(",") < 2 * commas_in_row(header.field_count) { return 0 }
  count_blocks(text, header)
}

// The most blocks that the text could hold, if any of its quotes may be stray. The text is cut into
// pieces at every comma and line break. A note is a wildcard, which matches one piece or several,
// and a block is a match of whole lines.
fn count_blocks(text: Str, header: Header) -> Size {
  // `matches[n]` says whether the latest pieces could be a block's first n fields. Each step reads
  // only `earlier`, the matches before its piece, or else one piece could fill several fields.
  var matches = List.filled(header.field_count + 1, false), earlier = copy matches, count: Size = 0
  for line in text.split_in(line_breaks) {
    matches[0] = true  // A block only starts where a line does.
    for piece in line.split(',') {
      swap(edit earlier, edit matches)
      matches[0] = false

      // A note can start with any piece, or run on over it.
      for at in 0..header.field_count { matches[at + 1] = earlier[at] or earlier[at + 1] }

      // But a needed column is just one piece. That's a number, except for a missing grade.
      is_number = Numeral.read(piece.trim()) is not none
      for column in Column.all {
        at = header.position(column)
        matches[at + 1] = earlier[at] and (is_number or column is :grade)
      }
    }

    if matches[header.field_count] {
      count += 1
      matches.fill(false)
    }
  }

  count
}
