// Helpers that run the real main on a simulated machine, and tests of what the commands share. Each
// command's own tests are in a file such as table_command.tests, and --out's in out_file.tests.
import server/scenarios { CommandResult, run_command, write_file }
import ./helpers { first_row }

// Each of these runs a test's commands on a new machine.
pub fn with_empty_disk(scene: fn()) { scenarios.run(main, autostart: false, scene) }

// The machine has the sample `beds` in beds.qbm.
pub fn with_beds(scene: fn()) {
  with_empty_disk(() => {
    expect run_command("sample beds beds.qbm") == CommandResult {}
    scene()
  })
}

// The machine has this text in blocks.csv.
pub fn with_blocks(text: Str, scene: fn()) {
  with_empty_disk(() => {
    write_file("blocks.csv", text)
    scene()
  })
}

pub fn refusal(exit_code: Int, message: Str) -> CommandResult {
  CommandResult { exit_code, stderr: "quarry: {message}\n" }
}

test "--help gives the usage" with scenarios {
  with_empty_disk(() => { expect run_command("--help").stdout.contains("usage") })
}

test "a command's help is printed a line at a time, and isn't a mistake" with scenarios {
  expected = """
    usage: quarry sample NAME FILE
    make beds, hill, shared, looped or out-of-range
      -h, --help

    """
  with_empty_disk(() => {
    expect run_command("sample --help") == CommandResult { stdout: expected }
  })
}

test "the help shows --out" with scenarios {
  with_empty_disk(() => {
    expect run_command("table --help").stdout.contains("--out FILE")
  })
}

test "--missing-grade and --bands refuse a percentage in the same words" with scenarios {
  word = each("100.0001", "-1", "1.00001", "ten")
  reason = "\"{word}\" isn't a percentage from 0 to 100, with up to 4 decimal places"
  with_blocks("{first_row}5,5,5,10,10,10,2.5,\n", () => {
    expect run_command("import blocks.csv pit.qbm --missing-grade {word}")
      == refusal(2, "--missing-grade: {reason}")
    expect run_command("table pit.qbm --benches 0,10 --bands {word}")
      == refusal(2, "--bands: {reason}")
  })
}
