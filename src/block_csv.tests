import ./helpers { block_at, first_row, numbers, with_rock }
import ./options { BadOption }

pub fn refusal(text: Str, renamed: Str? = none) -> Text {
  options = ReadOptions.parse(renamed, none)
  _ = read_blocks(text, options) catch e { return "{e.line}: {e.message}" }
  "accepted"
}

test "an untidy export is read" {
  bytes = concat([
    "\u{feff}\"Rock\",CaCO3,Grade, Z ,y,XC,dX,dY,dZ,Density,Rock\r\n\r\n  \r\n".bytes,
    "\"marl,\r\n\"\"A\"\"\",54.23815,6\" core,-1.99999999, \"2\" ,6200001,2,3,4, 2.3455 ,gr".bytes,
    [0xe8],
    "s\r\nshale,-99,,-3,1,3,2,2,2,2.5,".bytes,
  ])
  list = read_blocks(bytes, ReadOptions.parse("x=xc,grade=CaCO3", "10"))
  expect list.blocks[0].region
    == block_at((6_200_000_000, 6_200_002_000), (500, 3500), (-4000, 0)).region
  expect list.blocks.map(each => (each.line, each.rock.density, each.rock.grade))
    == [(4, 2346, 542_382), (6, 2500, 100_000)]
  expect list.filled_grade_count == 1
}

test "density and grade are judged once they're rounded, and air's grade isn't read" {
  (fields, density, grade, filled) = each(
    ("0,n/a", 0, 0, 0),
    ("0.00049,40", 0, 0, 0),
    ("-0.0005,", 0, 0, 0),
    ("0.0005,0", 1, 0, 0),
    ("65.53549,100.000049", 65_535, 1_000_000, 0),
    ("2,-0.00005", 2000, 0, 0),
    ("2,-0.000051", 2000, 75_000, 1),
    ("2, ", 2000, 75_000, 1),
    ("2,-1000000000000000000000000000000", 2000, 75_000, 1),
  )
  list = read_blocks("{first_row}0,0,0,1,1,1,{fields}", ReadOptions.parse(none, "7.5"))
  expect list.blocks[0].rock == Rock { density: u16(density), grade: Grade(grade) }
  expect list.filled_grade_count == filled
}

test "a bad row is refused with its line and column" {
  (row, message) = each(
    ("0,0,0,1,1,1,2", "expected 8 fields, but found 7"),
    ("0,0,0,1,1,1,2,5,", "expected 8 fields, but found 9"),
    (`"a"`, "expected 8 fields, but found 1"),
    (`0,0,0,1,1,1,2,"5`, "a quote isn't closed"),
    (",0,0,1,1,1,2,5", `column x: "" isn't a plain decimal number`),
    ("0,1e3,0,1,1,1,2,5", `column y: "1e3" isn't a plain decimal number`),
    ("0,0,-1000000000000000,1,1,1,2,5", `column z: "-1000000000000000" is out of range`),
    ("0,0,0,0,1,1,0,5", `column dx: "0" leaves the block with no volume`),
    ("0,0,0,1,-1,-1,2,5", `column dy: "-1" leaves the block with no volume`),
    ("0,0,0,1,1,0.0009,2,5", `column dz: "0.0009" leaves the block with no volume`),
    ("0,0,0,1,1,1,65.5355,5", `column density: "65.5355" isn't from 0 to 65.535`),
    ("0,0,0,1,1,1,-99,5", `column density: "-99" isn't from 0 to 65.535`),
    ("0,0,0,1,1,1,2,100.00005", `column grade: "100.00005" is more than 100`),
    ("0,0,0,1,1,1,2,n/a", `column grade: "n/a" isn't a plain decimal number`),
    (
      "0,0,0,1,1,1,2,-9",
      `column grade: "-9" is a missing grade, which --missing-grade can fill in`,
    ),
  )
  expect refusal("{first_row}\n{row}\n") == "3: {message}"
}

type EmptyField = Int where 0 <= it <= 4
const empty_fields = ["", "  ", `""`, `" "`, ` "" `]

test "any row of empty fields is read as an empty line is, wherever it is" (row: List<EmptyField>) {
  empty_row = row.map(field => copy empty_fields[field]).join(",")
  line_end = each("\n", "\r\n")
  start = each("", "\u{feff}")
  lines = ["@", with_rock, "@", "{numbers},marl", "@", "@", "{numbers},", "@"]
  text = "{start}{lines.join(line_end)}"
  options = ReadOptions.parse(none, none)
  list = read_blocks(text.replace("@", empty_row), options)
  expect list == read_blocks(text.replace("@", ""), options)
  expect list.blocks.map(each => each.line) == [4, 7]
}

test "a row with anything in it isn't skipped, even if that's only a note" {
  at = each(0..9)
  row = "{",".repeat(at)}{each("7", "marl", `","`, `""""`)}{",".repeat(8 - at)}"
  expect refusal("{with_rock}\n{row}\n").starts_with("2: column ")
}

test "a needed column has to be there just once" {
  expect refusal("\nx,y,z,dx,dy,density,grade") == "2: column dz is absent"
  expect refusal("Y,{first_row}") == "1: column y is there twice"
  expect refusal(first_row, "grade=CaCO3") == "1: column CaCO3 (grade) is absent"
  expect refusal("x,y,z,size,density,grade\n0,0,0,1,2,5", "dx=size,dy=size,dz=size") == "accepted"
}

test "--missing-grade is a percentage with up to four places" {
  expect ReadOptions.parse(none, "0").missing_grade == 0
  expect ReadOptions.parse(none, "100").missing_grade == 1_000_000
  expect ReadOptions.parse(none, each("", "ten", "-1", "100.0001", "1.00001")) fails BadOption {
    ..,
  }
}
