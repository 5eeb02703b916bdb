// These tests run the real main on a simulated machine.
import server/scenarios { CommandResult, run_command, start_command, write_file }
import ./layout { Frame }
import ./rock { Rock }
import ./writer { Node }

// A 20 m cube on elevation 0. Its lower half is 10,000 t at 90%, and its upper half 8,000 t at 45%.
fn two_beds() -> List<u8> {
  lower = List.filled(4, Node.leaf(Rock { density: 2500, grade: 900_000 }))
  upper = List.filled(4, Node.leaf(Rock { density: 2000, grade: 450_000 }))
  writer.encode(Frame { base: 0, smallest_edge: 10_000, levels: 1 }, :parent(lower + upper))
}

// Runs a test's commands on a machine that has the file beds.qbm.
fn with_tool(scene: fn()) {
  scenarios.run(main, autostart: false, () => {
    write_file("beds.qbm", two_beds())
    scene()
  })
}

fn refusal(exit_code: Int, message: Str) -> CommandResult {
  CommandResult { exit_code, stderr: "quarry: {message}\n" }
}

test "a table, worked by hand" with scenarios {
  expected = """
    Bench (m)    Band (%)      Tonnes  Grade (%)

    6 to 15      0 to 100   8,000.000    67.5000

    -5 to 6      0 to 100   6,000.000    90.0000

    All benches  0 to 100  14,000.000    77.1429

    Above 15     0 to 100   4,000.000    45.0000

    Below -5     0 to 100       0.000          -

    Whole model  0 to 100  18,000.000    70.0000

    """
  with_tool(() => {
    expect run_command("table beds.qbm --benches -5,6,15") == CommandResult { stdout: expected }
  })
}

test "a corrupt link gives its position, and no table" with scenarios {
  (target, message) = each(
    (60, "shared node: this link and the one at byte 28 both lead to byte 60"),
    (28, "loop: this link leads back to byte 28, a cube that contains it"),
    (108, "link out of range: there are no nodes at byte 108"),
  )
  var bytes = two_beds()
  bytes.store_le32(56, u32(target))
  with_tool(() => {
    write_file("bad.qbm", bytes)
    expect run_command("table bad.qbm --benches 0,10")
      == refusal(1, "bad.qbm: byte 56 (0x38): {message}")
  })
}

test "mistakes in the command line exit with 2" with scenarios {
  with_tool(() => {
    expect run_command("table x --benches 0,1") == refusal(2, "\"x\": no such file or folder")
    expect run_command("table beds.qbm --benches 1,1") == refusal(2, "--benches has 1 twice")
    expect run_command("table beds.qbm").exit_code == 2
    expect run_command("table beds.qbm --benches 0,1 --benches 2,3").exit_code == 2
    expect run_command("--help").stdout.contains("usage")
  })
}

test "a reader that goes away ends the tool with 141" with scenarios {
  with_tool(() => {
    process = start_command("table beds.qbm --benches 0,10")
    process.close_output()
    expect process.wait_for_exit(1m) == 141
  })
}
