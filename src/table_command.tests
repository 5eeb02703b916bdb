// `quarry table`, from end to end.
import server/scenarios { CommandResult, run_command, start_command }
import ./helpers { first_row }
import ./main { refusal, with_beds, with_blocks, with_empty_disk }

test "a table, worked by hand" with scenarios {
  expected = """
    Bench (m)    Band (%)      Tonnes  Grade (%)

    6 to 15      0 to 100   8,000.000    67.5000

    -5 to 6      0 to 100   6,000.000    90.0000

    All benches  0 to 100  14,000.000    77.1429

    Above 15     0 to 100   4,000.000    45.0000

    Below -5     0 to 100       0.000          -

    Whole model  0 to 100  18,000.000    70.0000

    """
  with_beds(() => {
    expect run_command("table beds.qbm --benches -5,6,15") == CommandResult { stdout: expected }
  })
}

test "the same rock in two bands, as CSV" with scenarios {
  expected = """
    zone,floor_m,top_m,band_from_pct,band_to_pct,tonnes,grade_pct
    above,15,,0,90,4000.000,45.0000
    above,15,,90,100,0.000,
    bench,6,15,0,90,4000.000,45.0000
    bench,6,15,90,100,4000.000,90.0000
    below,,6,0,90,0.000,
    below,,6,90,100,6000.000,90.0000

    """
  with_beds(() => {
    expect run_command("table beds.qbm --benches 6,15 --bands 90 --csv")
      == CommandResult { stdout: expected }
  })
}

test "a corrupt link gives its position, and no table" with scenarios {
  (name, message) = each(
    ("shared", "shared node: this link and the one at byte 28 both lead to byte 60"),
    ("looped", "loop: this link leads back to byte 28, a cube that contains it"),
    ("out-of-range", "link out of range: there are no nodes at byte 4096"),
  )
  with_empty_disk(() => {
    expect run_command("sample {name} bad.qbm") == CommandResult {}
    expect run_command("table bad.qbm --benches 0,10")
      == refusal(1, "bad.qbm: byte 56 (0x38): {message}")
  })
}

test "a file that isn't a model is refused at its first byte" with scenarios {
  with_blocks("{first_row}5,5,5,10,10,10,2.5,90\n", () => {
    expect run_command("table blocks.csv --benches 0,10")
      == refusal(1, "blocks.csv: byte 0 (0x0): not a block model: it doesn't start with QBM1")
  })
}

test "mistakes in a table's command line exit with 2" with scenarios {
  with_beds(() => {
    expect run_command("table x --benches 0,1") == refusal(2, "\"x\": no such file or folder")
    expect run_command("table beds.qbm --benches 1,1") == refusal(2, "--benches has 1 twice")
    expect run_command("table beds.qbm") == refusal(2, "--benches is needed (see --help)")
    expect run_command("table beds.qbm --benches 0,1 --benches 2,3").exit_code == 2
  })
}

test "a reader that goes away ends the tool with 141" with scenarios {
  with_beds(() => {
    process = start_command("table beds.qbm --benches 0,10")
    process.close_output()
    expect process.wait_for_exit(1m) == 141
  })
}
