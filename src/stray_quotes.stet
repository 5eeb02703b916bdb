// A stray quote, such as a ditto mark, opens a field that runs on to the next quote. That can join
// several rows into one that's valid CSV, and has the right number of fields.
import csv
import ./columns { Column }
import ./numeral { Numeral }

const line_breaks = ascii_set("\r\n")

// Whether a row may hold more than the `block_count` that it's read as, which is 0 for the header.
// `columns` is in the file's order, with none for a column of notes.
pub fn may_hide_block(fields: [Text], columns: [Column?], block_count: Size) -> Bool {
  if not fields.any(has_line_break) { return false }
  if has_swallowed_row(fields, columns.size) { return true }

  // Several stray quotes can share out a row's commas among their fields. Sound notes may have just
  // as many, so this looks for the blocks' numbers too.
  var text = ""
  csv.add_exact_row(edit text, fields, ',')
  text.count(",") >= 2 * (columns.size - 1) and count_blocks(text, columns) > block_count
}

// One field holds a line break, and as many commas as a whole row has.
pub fn has_swallowed_row(fields: [Text], column_count: Size) -> Bool {
  fields.any(field => has_line_break(field) and field.count(",") >= column_count - 1)
}

fn has_line_break(field: Str) -> Bool { field.find_in(line_breaks) is not none }

// The most blocks that the text could hold, if any of its quotes may be stray. A note is then a
// wildcard, which can run over commas and lines, and a block is a match of whole lines.
fn count_blocks(text: Str, columns: [Column?]) -> Size {
  // `matches[n]` says whether the latest pieces could be a block's first n columns.
  var count: Size = 0, matches = List.filled(columns.size + 1, false)
  for line in text.split_in(line_breaks) {
    matches[0] = true
    for piece in line.split(',') {
      is_number = Numeral.read(piece.trim()) is not none
      for at, column in reverse columns {
        matches[at + 1] = match column {
          none => matches[at] or matches[at + 1]
          some(:grade) => matches[at]  // It may be missing.
          some(_) => matches[at] and is_number
        }
      }

      matches[0] = false
    }

    if matches[columns.size] {
      count += 1
      matches.fill(false)
    }
  }

  count
}
