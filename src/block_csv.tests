import random
import ./helpers { block_at, first_row }

fn refusal(text: Str, renamed: Str? = none) -> Text {
  options = ReadOptions.parse(renamed, none)
  _ = read_blocks(text, options) catch e { return "{e.line}: {e.message}" }
  "accepted"
}

test "an untidy export is read" {
  bytes = concat([
    "\u{feff}\"Rock\",CaCO3,Grade, Z ,y,XC,dX,dY,dZ,Density,Rock\r\n\r\n  \r\n".bytes,
    "\"marl,\r\n\"\"A\"\"\",54.23815,6\" core,-1.99999999, \"2\" ,6200001,2,3,4, 2.3455 ,gr".bytes,
    [0xe8],
    "s\r\nshale,-99,,-3,1,3,2,2,2,2.5,".bytes,
  ])
  list = read_blocks(bytes, ReadOptions.parse("x=xc,grade=CaCO3", "10"))
  expect list.blocks[0].region
    == block_at((6_200_000_000, 6_200_002_000), (500, 3500), (-4000, 0)).region
  expect list.blocks.map(each => (each.line, each.rock.density, each.rock.grade))
    == [(4, 2346, 542_382), (6, 2500, 100_000)]
  expect list.filled_grade_count == 1
}

test "density and grade are judged once they're rounded, and air's grade isn't read" {
  (fields, density, grade, filled) = each(
    ("0,n/a", 0, 0, 0),
    ("0.00049,40", 0, 0, 0),
    ("-0.0005,", 0, 0, 0),
    ("0.0005,0", 1, 0, 0),
    ("65.53549,100.000049", 65_535, 1_000_000, 0),
    ("2,-0.00005", 2000, 0, 0),
    ("2,-0.000051", 2000, 75_000, 1),
    ("2, ", 2000, 75_000, 1),
    ("2,-1000000000000000000000000000000", 2000, 75_000, 1),
  )
  list = read_blocks("{first_row}0,0,0,1,1,1,{fields}", ReadOptions.parse(none, "7.5"))
  expect list.blocks[0].rock == Rock { density: u16(density), grade: Grade(grade) }
  expect list.filled_grade_count == filled
}

test "a bad row is refused with its line and column" {
  (row, message) = each(
    ("0,0,0,1,1,1,2", "expected 8 fields, but found 7"),
    ("0,0,0,1,1,1,2,5,", "expected 8 fields, but found 9"),
    (`"a"`, "expected 8 fields, but found 1"),
    (`0,0,0,1,1,1,2,"5`, "a quote isn't closed"),
    (",0,0,1,1,1,2,5", `column x: "" isn't a plain decimal number`),
    ("0,1e3,0,1,1,1,2,5", `column y: "1e3" isn't a plain decimal number`),
    ("0,0,-1000000000000000,1,1,1,2,5", `column z: "-1000000000000000" is out of range`),
    ("0,0,0,0,1,1,0,5", `column dx: "0" leaves the block with no volume`),
    ("0,0,0,1,-1,-1,2,5", `column dy: "-1" leaves the block with no volume`),
    ("0,0,0,1,1,0.0009,2,5", `column dz: "0.0009" leaves the block with no volume`),
    ("0,0,0,1,1,1,65.5355,5", `column density: "65.5355" isn't from 0 to 65.535`),
    ("0,0,0,1,1,1,-99,5", `column density: "-99" isn't from 0 to 65.535`),
    ("0,0,0,1,1,1,2,100.00005", `column grade: "100.00005" is more than 100`),
    ("0,0,0,1,1,1,2,n/a", `column grade: "n/a" isn't a plain decimal number`),
    (
      "0,0,0,1,1,1,2,-9",
      `column grade: "-9" is a missing grade, which --missing-grade can fill in`,
    ),
  )
  expect refusal("{first_row}\n{row}\n") == "3: {message}"
}

const with_rock = "x,y,z,dx,dy,dz,density,grade,rock"
const numbers = "0,0,0,1,1,1,2,5"
const swallowed = "a quote may have swallowed rows"

test "a note is refused only for a line break with as many commas as the header's" {
  (header, row) = each((with_rock, "{numbers},"), ("{with_rock},age,hole", "{numbers},,,"))
  line_break = each("\n", "\r\n", "\r")
  commas = ",".repeat(header.count(","))
  expect refusal("{header}\n\n{row}\"{commas}{line_break}\"\n") == "3: {swallowed}"
  expect refusal("{header}\n\n{row}\"{commas[1..]}{line_break}\"\n") == "accepted"
  expect refusal("{header}\n\n{row}\"{commas}{commas}\"\n") == "accepted"
}

test "a heading may not swallow rows either" {
  expect refusal("\n{first_row.trim()},\"\n{numbers},\"\n{numbers},marl\n") == "2: {swallowed}"
  expect refusal("\"{with_rock}\n{numbers},core 6\"\n") == "1: {swallowed}"
  expect refusal("{first_row.trim()},\"rock,\nif known\"\n{numbers},marl\n") == "accepted"
}

test "a quote that swallows rows is blamed, and not the wrong count of fields that it leaves" {
  expect refusal("{with_rock},age\n{numbers},\",old\n{numbers},marl,\"\n") == "2: {swallowed}"
}

test "several stray quotes can't hide a block by sharing out its commas" {
  header = "{with_rock},age,hole"
  (line, text) = each(
    (2, "{header}\n{numbers},marl,\",7\n{numbers},\",\",\"\n"),
    (2, "{header}\n{numbers},\"wet,\nclay\",\",7\n{numbers},\",\"old,6\"\n"),
    (2, "rock,age,{first_row.trim()},hole,by\nmarl,old,{numbers},\",Al\n\",\",{numbers},7,\"\n"),
    (1, "{with_rock},\",hole\n{numbers},\",\",\"\n{numbers},marl,old,7\n"),
  )
  expect refusal(text) == "{line}: {swallowed}"
}

test "sound notes are accepted, however many commas they have between them" {
  notes = [
    "\"holes 1,2,3,4,\n5,6,7,8\"",
    "\"1,2,3,4,5,6,7,8,9,10,11,12\"",
    "\"1,2,3,4,5,\n6,7,8,9\"",
    "\",,,,,,,,,\"",
    "\"wet\nclay\"",
  ]
  first = notes[each(0..notes.size)]
  second = notes[each(0..notes.size)]
  needed = first_row.trim()
  text = each(
    "{needed},a,b\n{numbers},{first},{second}\n",
    "a,{needed},b\n{first},{numbers},{second}\n",
    "a,b,{needed}\n{first},{second},{numbers}\n",
  )
  expect refusal(text) == "accepted"
}

const sound_notes = ["", "marl", `core 6"`, `""`, `"marl, grey"`, "\"wet\nclay\""]
const opening_quotes = [`"`, ` " `, `"`, `"marl`]

// Returns a file with a block on each row, a metre apart, and whether any note opens a stray quote.
fn file_with_notes(edit rng: random.Rng, block_count: Size) -> (Text, Bool) {
  var headings = Column.all.map(column => copy column.name), has_stray_quote = false
  for _ in 0..=rng.below(4) {
    places = [0, rng.below(headings.size), headings.size]
    headings.insert(places[rng.below(3)], "note")
  }

  line_end = if rng.below(2) == 0 { "\n" } else { "\r\n" }
  var text = "{headings.join(",")}{line_end}"
  for row in 0..block_count {
    var fields = List<Text>()
    for heading in headings {
      if heading != "note" {
        fields.push(if heading == "x" { "{row}.5" } else { "1" })
      } else if rng.below(2) == 0 {
        fields.push(sound_notes[rng.below(sound_notes.size)])
      } else {
        fields.push(opening_quotes[rng.below(opening_quotes.size)])
        has_stray_quote = true
      }
    }

    text.add("{fields.join(",")}{line_end}")
  }

  (text, has_stray_quote)
}

test "whatever quotes its notes have, a file gives every block or is refused" (seed: u64) {
  var rng = random.new(seed)
  for _ in 0..200 {
    block_count = 2 + rng.below(2)
    (text, has_stray_quote) = file_with_notes(edit rng, block_count)
    list = read_blocks(text, ReadOptions.parse(none, none)) catch _ {
      expect has_stray_quote
      continue
    }

    expect list.blocks.map(each => Int(each.region.x.low))
      == List.filled_by(block_count, row => 1000 * row)
  }
}

type EmptyField = Int where 0 <= it <= 4
const empty_fields = ["", "  ", `""`, `" "`, ` "" `]

test "any row of empty fields is read as an empty line is, wherever it is" (row: List<EmptyField>) {
  empty_row = row.map(field => copy empty_fields[field]).join(",")
  line_end = each("\n", "\r\n")
  start = each("", "\u{feff}")
  lines = ["@", with_rock, "@", "{numbers},marl", "@", "@", "{numbers},", "@"]
  text = "{start}{lines.join(line_end)}"
  options = ReadOptions.parse(none, none)
  list = read_blocks(text.replace("@", empty_row), options)
  expect list == read_blocks(text.replace("@", ""), options)
  expect list.blocks.map(each => each.line) == [4, 7]
}

test "a row with anything in it isn't skipped, even if that's only a note" {
  at = each(0..9)
  row = "{",".repeat(at)}{each("7", "marl", `","`, `""""`)}{",".repeat(8 - at)}"
  expect refusal("{with_rock}\n{row}\n").starts_with("2: column ")
}

test "a needed column has to be there just once" {
  expect refusal("\nx,y,z,dx,dy,density,grade") == "2: column dz is absent"
  expect refusal("Y,{first_row}") == "1: column y is there twice"
  expect refusal(first_row, "grade=CaCO3") == "1: column CaCO3 (grade) is absent"
  expect refusal("x,y,z,size,density,grade\n0,0,0,1,2,5", "dx=size,dy=size,dz=size") == "accepted"
}

test "--missing-grade is a percentage with up to four places" {
  expect ReadOptions.parse(none, "0").missing_grade == 0
  expect ReadOptions.parse(none, "100").missing_grade == 1_000_000
  expect ReadOptions.parse(none, each("", "ten", "-1", "100.0001", "1.00001")) fails BadOption {
    ..,
  }
}
