test "a column goes by its own name, in any letter case" {
  expect Headings.parse(none).is_heading(:density, each("density", " DENSITY ", "Density"))
}

test "a renamed column goes only by its new heading" {
  headings = Headings.parse("X=XC, grade = Qualité")
  expect headings.is_heading(:x, "xc") and not headings.is_heading(:x, "x")
  expect headings.is_heading(:grade, "QUALITÉ") and headings.is_heading(:y, "Y")
}

test "a wrong --columns is refused" {
  (option, message) = each(
    ("", `--columns: "" isn't a name and a heading, as in x=XC`),
    ("x", `--columns: "x" isn't a name and a heading, as in x=XC`),
    ("x= ", `--columns: "x= " isn't a name and a heading, as in x=XC`),
    ("east=XC", `--columns: "east" isn't x, y, z, dx, dy, dz, density or grade`),
    ("x=XC,y=YC,X=XC", "--columns has x twice"),
    ("x=dx", `--columns: x and dx can't share the column "dx"`),
    ("grade=Qualité,y= QUALITÉ", `--columns: y and grade can't share the column "QUALITÉ"`),
    ("dx=s,dy=s,dz=S,density=s", `--columns: dx and density can't share the column "s"`),
  )
  expect Headings.parse(option) fails BadOption { message }
}

test "columns may be swapped, and the sizes may share one" {
  expect Headings.parse(each("z=y,y=z", "x=x", "dz=dx", "dx=size,dy=size,dz=SIZE")) succeeds
}
