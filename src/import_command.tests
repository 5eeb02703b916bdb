// `quarry import`, from end to end.
import server/scenarios { CommandResult, read_file, run_command, write_file }
import ./helpers { first_row }
import ./main { refusal, with_blocks, with_empty_disk }

fn summary(figures: [Str; 7]) -> CommandResult {
  names = [
    "Blocks", "Grades filled in", "Elevations (m)", "Grid (m)", "Cells", "Tonnes", "Grade (%)",
  ]
  CommandResult { stdout: List.filled_by(7, i => "{names[i]}: {figures[i]}\n").join("") }
}

// Blocks that are imported.

test "blocks are imported once, and their table is theirs" with scenarios {
  rows = """
    500005,6200005,102.5,10,10,5,2.6,90
    500015,6200005,102.5,10,10,5,2.4,60
    500005,6200005,107.5,10,10,5,2.2,80
    500012.5,6200002.5,107.5,5,5,5,2.2,20

    """
  expected = """
    zone,floor_m,top_m,band_from_pct,band_to_pct,tonnes,grade_pct
    above,107.5,,0,80,137.500,20.0000
    above,107.5,,80,100,550.000,80.0000
    bench,101,107.5,0,80,1097.500,54.9886
    bench,101,107.5,80,100,1590.000,86.5409
    below,,101,0,80,240.000,60.0000
    below,,101,80,100,260.000,90.0000

    """
  with_blocks("{first_row}{rows}", () => {
    expect run_command("import blocks.csv pit.qbm")
      == summary(["4", "0", "100 to 110", "5", "22", "3,875.000", "72.9032"])
    expect run_command("table pit.qbm --benches 101,107.5 --bands 80 --csv")
      == CommandResult { stdout: expected }
    expect run_command("import blocks.csv pit.qbm") == refusal(3, "\"pit.qbm\": it already exists")
  })
}

test "numbers with a sign or a bare point are imported, and their table is theirs" with scenarios {
  rows = """
    +5,5.,-5,10,10,10,2.5,80
    15,5,-5,10,10,10,2.0005,100
    5,5,5,10,10,10,1.8,.5
    15,5,5,10,10,10,0,

    """
  expected = """
    Bench (m)    Band (%)      Tonnes  Grade (%)

    0 to 2.5     0 to 80      450.000     0.5000
    0 to 2.5     80 to 100      0.000          -
    0 to 2.5     all          450.000     0.5000

    -4 to 0      0 to 80        0.000          -
    -4 to 0      80 to 100  1,800.400    88.8914
    -4 to 0      all        1,800.400    88.8914

    All benches  0 to 80      450.000     0.5000
    All benches  80 to 100  1,800.400    88.8914
    All benches  all        2,250.400    71.2162

    Above 2.5    0 to 80    1,350.000     0.5000
    Above 2.5    80 to 100      0.000          -
    Above 2.5    all        1,350.000     0.5000

    Below -4     0 to 80        0.000          -
    Below -4     80 to 100  2,700.600    88.8914
    Below -4     all        2,700.600    88.8914

    Whole model  0 to 80    1,800.000     0.5000
    Whole model  80 to 100  4,501.000    88.8914
    Whole model  all        6,301.000    63.6407

    """
  with_blocks("{first_row}{rows}", () => {
    expect run_command("import blocks.csv pit.qbm")
      == summary(["4", "0", "-10 to 10", "10", "8", "6,301.000", "63.6407"])
    expect run_command("table pit.qbm --benches 2.5,-4,0 --bands 100,80,0")
      == CommandResult { stdout: expected }
  })
}

test "an export with other headings and missing grades is imported" with scenarios {
  lines = [
    "\u{feff}Rock,CaCO3,Grade,ZC,YC,XC,dX,dY,dZ,Density",
    `"marl, grey",54.23815,n/a,-1.99999999,1,1,2,2,4,2.3455`,
    "",
    "shale,-99,n/a,-3,1,3,2,2,2, 2.5 ",
    `"soil ""A""",,n/a,-1,1,3,2,2,2,"1.8"`,
    "air,-99,n/a,1,1,1,2,2,2,0",
    "",
  ]
  options = "--columns x=XC,y=yc,z=ZC,grade=CaCO3 --missing-grade 10"
  with_blocks(lines.join("\r\n"), () => {
    expect run_command("import blocks.csv pit.qbm {options}")
      == summary(["4", "2", "-4 to 2", "2", "15", "71.936", "33.0834"])
  })
}

test "blocks of one rock share a cell, and so do air blocks and empty space" with scenarios {
  rows = """
    7.5,2.5,2.5,5,5,5,2.5,88
    7.5,2.5,7.5,5,5,5,2.5,88
    7.5,7.5,2.5,5,5,5,2.5,88.0
    7.5,7.5,7.5,5,5,5,2.5,88.0
    2.5,2.5,2.5,5,5,5,2.5,88
    2.5,2.5,7.5,5,5,5,2.5,88
    2.5,7.5,2.5,5,5,5,2.5,88.0
    2.5,7.5,7.5,5,5,5,2.5,88.0
    12.5,2.5,2.5,5,5,5,0,40

    """
  with_blocks("{first_row}{rows}", () => {
    expect run_command("import blocks.csv pit.qbm")
      == summary(["9", "0", "0 to 10", "5", "8", "2,500.000", "88.0000"])
  })
}

test "a model of air has no grade" with scenarios {
  with_blocks("{first_row}0,0,0,1,1,0.5,0,\n", () => {
    expect run_command("import blocks.csv pit.qbm")
      == summary(["1", "0", "-0.25 to 0.25", "0.5", "1", "0.000", "-"])
  })
}

test "a spreadsheet's empty rows are skipped, even before the header" with scenarios {
  text = """
    ,,,,,,,,
    x,y,z,dx,dy,dz,density,grade,rock
    5,5,5,10,10,10,2.5,90,"holes 1,2,3,4,
    5,6,7,8"
    , ,""
    15,5,5,10,10,10,2.5,80,"holes 1,2,3,4,5,6,7,8,9"
    25,5,5,10,10,10,2.5,70,core 6"
    ,,,,,,,,

    """
  with_blocks(text, () => {
    expect run_command("import blocks.csv pit.qbm")
      == summary(["3", "0", "0 to 10", "10", "22", "7,500.000", "80.0000"])
  })
}

// Blocks that are refused.

test "bad blocks exit with 1, and leave no model" with scenarios {
  (rows, message) = each(
    (
      "5,5,5,10,10,10,2.5,90\n\n15,5,5,10,10,10,2.5,-99\n",
      `line 4: column grade: "-99" is a missing grade, which --missing-grade can fill in`,
    ),
    (
      "5,5,5,10,10,10,2.5,90\n15,5,5,10,10,10,2.5,80\n7.5,7.5,12,5,5,5,2.5,70\n",
      "the blocks on line 2 and line 4 overlap",
    ),
    ("\n", "there are no blocks"),
    (
      "5,5,5,10,10,10,2.5,90\n15.001,5,5,10,10,10,2.5,90\n",
      "on a grid of 0.001 m, the model would have more than 50 million cells",
    ),
    (
      "500005,6200005,5,10,10,10,2.5,90\n5,5,5,10,10,10,0,\n",
      "on a grid of 10 m, the model would have an edge of more than 1,000 km",
    ),
    (
      "5,5,6200005,10,10,10,2.5,90\n",
      "on a grid of 10 m, the model would have its base more than 1,000 km from elevation 0",
    ),
  )
  with_blocks("{first_row}{rows}", () => {
    expect run_command("import blocks.csv pit.qbm") == refusal(1, "blocks.csv: {message}")
    expect read_file("pit.qbm") is none
  })
}

test "a ditto mark that swallows rows is refused, and leaves no model" with scenarios {
  (line, text) = each(
    (
      2,
      """
        x,y,z,dx,dy,dz,density,grade,rock
        5,5,5,10,10,10,2.5,90,"
        15,5,5,10,10,10,2.5,90,marl
        25,5,5,10,10,10,2.5,90,core 6"

        """,
    ),
    (
      4,
      """
        rock,x,y,z,dx,dy,dz,density,grade
        marl,5,5,5,10,10,10,2.5,90
        ,,,,,,,,
        ",15,5,5,10,10,10,2.5,80
        ",25,5,5,10,10,10,2.5,70

        """,
    ),
    (
      3,
      """
        x,y,z,dx,dy,dz,density,grade,rock,age,hole
        5,5,5,10,10,10,2.5,90,marl,old,6
        15,5,5,10,10,10,2.5,90,marl,",7
        25,5,5,10,10,10,2.5,90,",","

        """,
    ),
  )
  with_blocks(text, () => {
    expect run_command("import blocks.csv pit.qbm")
      == refusal(1, "blocks.csv: line {line}: a quote may have swallowed rows")
    expect read_file("pit.qbm") is none
  })
}

// A file that may be cut short.

const cut_short = "has no line end, so the file may be cut short"

test "a last line with no line end is imported, with a warning" with scenarios {
  with_blocks("{first_row}5,5,5,10,10,10,2.5,90\n15,5,5,10,10,10,2.5,8", () => {
    expect run_command("import blocks.csv pit.qbm") == CommandResult {
      ..summary(["2", "0", "0 to 10", "10", "8", "5,000.000", "49.0000"]),
      stderr: "quarry: blocks.csv: line 3 {cut_short}\n",
    }
  })
}

test "wherever a file is cut, it's refused or warned of, unless that's at a line end"
    with scenarios {
  line_end = each("\n", "\r\n")
  lines = [
    "x,y,z,dx,dy,dz,rock,density,grade",
    `1,1,1,2,2,2,"wet`,
    `clay",2.5,80`,
    "",
    "3,1,1,2,2,2,marl,2.5,70.5",
    "  ",
    "",
  ]
  whole = lines.join(line_end)
  with_empty_disk(
    () => for size in 0..=whole.size {
      kept = whole[..size]
      write_file("pit.csv", kept)
      outcome = run_command("import pit.csv {size}.qbm --missing-grade 10")
      if outcome.exit_code != 0 {
        expect outcome.exit_code == 1
          and size < whole.size
          and not outcome.stderr.contains(cut_short)
      } else if kept.ends_with("\n") {
        expect outcome.stderr == ""
      } else {
        expect outcome.stderr == "quarry: pit.csv: line {kept.lines().size} {cut_short}\n"
      }
    }
  )
}

// The command line.

test "blocks that can't be read exit with 2, and are named" with scenarios {
  with_empty_disk(() => {
    expect run_command("import absent.csv pit.qbm")
      == refusal(2, "\"absent.csv\": no such file or folder")
  })
}

test "mistakes in an import's command line exit with 2, and leave no model" with scenarios {
  arguments = each(
    "absent.csv pit.qbm",
    "blocks.csv",
    "blocks.csv pit.qbm --columns east=x",
    "blocks.csv pit.qbm --columns x=x,x=x",
    "blocks.csv pit.qbm --columns x=x --columns y=y",
    "blocks.csv pit.qbm --missing-grade 101",
    "blocks.csv pit.qbm --missing-grade 1 --missing-grade 1",
  )
  with_blocks("{first_row}0,0,0,1,1,1,2,50", () => {
    outcome = run_command("import {arguments}")
    expect outcome.exit_code == 2 and outcome.stdout == ""
    expect read_file("pit.qbm") is none
  })
}

test "one column for two names, as in half a swap, exits with 2 and leaves no model"
    with scenarios {
  (columns, message) = each(
    ("z=y", `y and z can't share the column "y"`),
    ("z=Y", `y and z can't share the column "y"`),
    ("grade=density", `density and grade can't share the column "density"`),
    ("dz=tonnes,density=tonnes", `dz and density can't share the column "tonnes"`),
  )
  with_blocks("{first_row}5,105,5,10,10,10,2.5,90\n", () => {
    expect run_command("import blocks.csv pit.qbm --columns {columns}")
      == refusal(2, "--columns: {message}")
    expect read_file("pit.qbm") is none
  })
}

test "a full swap still works, and so does one column for the sizes" with scenarios {
  with_blocks("x,y,z,size,density,grade\n5,105,5,10,2.5,90\n", () => {
    expect run_command("import blocks.csv pit.qbm --columns z=y,y=z,dx=size,dy=size,dz=SIZE")
      == summary(["1", "0", "100 to 110", "10", "1", "2,500.000", "90.0000"])
  })
}

test "every column may be renamed, and a refusal then gives both names" with scenarios {
  columns = "x=a,y=b,z=c,dx=d,dy=e,dz=e,density=f,grade=g"
  with_blocks("a,b,c,d,e,f,g\nabove,15,,0,100,4000.000,45.0000\n", () => {
    expect run_command("import blocks.csv pit.qbm --columns {columns}")
      == refusal(1, `blocks.csv: line 2: column a (x): "above" isn't a plain decimal number`)
  })
}

// Saving the model.

test "an import never replaces a file, not even its own blocks" with scenarios {
  with_blocks("{first_row}0,0,0,1,1,1,2,50", () => {
    expect run_command("import blocks.csv blocks.csv")
      == refusal(3, "\"blocks.csv\": it already exists")
    expect read_file("blocks.csv") == "{first_row}0,0,0,1,1,1,2,50"
  })
}

test "an import that can't be saved exits with 3, and leaves no file" with scenarios {
  with_blocks("{first_row}0,0,0,1,1,1,2,50", () => {
    scenarios.set_disk_fault(:full)
    expect run_command("import blocks.csv pit.qbm") == refusal(3, "\"pit.qbm\": the disk is full")
    expect read_file("pit.qbm") is none
  })
}

test "of two imports to one name at once, just one is written" with scenarios {
  command = "import blocks.csv pit.qbm --missing-grade"
  with_blocks(
    "{first_row}0,0,0,1,1,1,2,",
    () => scenarios.check_concurrent("{command} 1", "{command} 2"),
  )
}
