test "a column goes by its own name, in any letter case" {
  expect Headings.parse(none).is_heading(:density, each("density", " DENSITY ", "Density"))
}

test "a renamed column goes only by its new heading" {
  headings = Headings.parse("X=XC, grade = Qualité")
  expect headings.is_heading(:x, "xc") and not headings.is_heading(:x, "x")
  expect headings.is_heading(:grade, "QUALITÉ") and headings.is_heading(:y, "Y")
}

test "a wrong --columns is refused" {
  (option, message) = each(
    ("", `--columns: "" isn't a name and a heading, as in x=XC`),
    ("x", `--columns: "x" isn't a name and a heading, as in x=XC`),
    ("x= ", `--columns: "x= " isn't a name and a heading, as in x=XC`),
    ("east=XC", `--columns: "east" isn't x, y, z, dx, dy, dz, density or grade`),
    ("x=XC,y=YC,X=XC", "--columns has x twice"),
  )
  expect Headings.parse(option) fails BadOption { message }
}
