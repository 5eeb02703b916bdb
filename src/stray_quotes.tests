// These go through `read_blocks`, since where a stray quote ends up depends on how the CSV is read.
import random
import ./block_csv { ReadOptions, read_blocks, refusal }
import ./helpers { first_row, numbers, with_rock }

const swallowed = "a quote may have swallowed rows"

test "a note is refused only for a line break with as many commas as the header's" {
  (header, row) = each((with_rock, "{numbers},"), ("{with_rock},age,hole", "{numbers},,,"))
  line_break = each("\n", "\r\n", "\r")
  commas = ",".repeat(header.count(","))
  expect refusal("{header}\n\n{row}\"{commas}{line_break}\"\n") == "3: {swallowed}"
  expect refusal("{header}\n\n{row}\"{commas[1..]}{line_break}\"\n") == "accepted"
  expect refusal("{header}\n\n{row}\"{commas}{commas}\"\n") == "accepted"
}

test "a heading may not swallow rows either" {
  expect refusal("\n{first_row.trim()},\"\n{numbers},\"\n{numbers},marl\n") == "2: {swallowed}"
  expect refusal("\"{with_rock}\n{numbers},core 6\"\n") == "1: {swallowed}"
  expect refusal("{first_row.trim()},\"rock,\nif known\"\n{numbers},marl\n") == "accepted"
}

test "a quote that swallows rows is blamed, and not the wrong count of fields that it leaves" {
  expect refusal("{with_rock},age\n{numbers},\",old\n{numbers},marl,\"\n") == "2: {swallowed}"
}

test "several stray quotes can't hide a block by sharing out its commas" {
  header = "{with_rock},age,hole"
  (line, text) = each(
    (2, "{header}\n{numbers},marl,\",7\n{numbers},\",\",\"\n"),
    (2, "{header}\n{numbers},\"wet,\nclay\",\",7\n{numbers},\",\"old,6\"\n"),
    (2, "rock,age,{first_row.trim()},hole,by\nmarl,old,{numbers},\",Al\n\",\",{numbers},7,\"\n"),
    (1, "{with_rock},\",hole\n{numbers},\",\",\"\n{numbers},marl,old,7\n"),
  )
  expect refusal(text) == "{line}: {swallowed}"
}

test "sound notes are accepted, however many commas they have between them" {
  notes = [
    "\"holes 1,2,3,4,\n5,6,7,8\"",
    "\"1,2,3,4,5,6,7,8,9,10,11,12\"",
    "\"1,2,3,4,5,\n6,7,8,9\"",
    "\",,,,,,,,,\"",
    "\"wet\nclay\"",
  ]
  first = notes[each(0..notes.size)]
  second = notes[each(0..notes.size)]
  needed = first_row.trim()
  text = each(
    "{needed},a,b\n{numbers},{first},{second}\n",
    "a,{needed},b\n{first},{numbers},{second}\n",
    "a,b,{needed}\n{first},{second},{numbers}\n",
  )
  expect refusal(text) == "accepted"
}

const sound_notes = ["", "marl", `core 6"`, `""`, `"marl, grey"`, "\"wet\nclay\""]
const opening_quotes = [`"`, ` " `, `"`, `"marl`]

// Returns a file with a block on each row, a metre apart, and whether any note opens a stray quote.
fn file_with_notes(edit rng: random.Rng, block_count: Size) -> (Text, Bool) {
  var headings = Column.all.map(column => copy column.name), has_stray_quote = false
  for _ in 0..=rng.below(4) {
    places = [0, rng.below(headings.size), headings.size]
    headings.insert(places[rng.below(3)], "note")
  }

  line_end = if rng.below(2) == 0 { "\n" } else { "\r\n" }
  var text = "{headings.join(",")}{line_end}"
  for row in 0..block_count {
    var fields = List<Text>()
    for heading in headings {
      if heading != "note" {
        fields.push(if heading == "x" { "{row}.5" } else { "1" })
      } else if rng.below(2) == 0 {
        fields.push(sound_notes[rng.below(sound_notes.size)])
      } else {
        fields.push(opening_quotes[rng.below(opening_quotes.size)])
        has_stray_quote = true
      }
    }

    text.add("{fields.join(",")}{line_end}")
  }

  (text, has_stray_quote)
}

test "whatever quotes its notes have, a file gives every block or is refused" (seed: u64) {
  var rng = random.new(seed)
  for _ in 0..200 {
    block_count = 2 + rng.below(2)
    (text, has_stray_quote) = file_with_notes(edit rng, block_count)
    list = read_blocks(text, ReadOptions.parse(none, none)) catch _ {
      expect has_stray_quote
      continue
    }

    expect list.blocks.map(each => Int(each.region.x.low))
      == List.filled_by(block_count, row => 1000 * row)
  }
}
