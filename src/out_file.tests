// `quarry table --out`, from end to end.
import server/scenarios { CommandResult, read_file, run_command, write_file }
import ./helpers { first_row }

const save_table = "table beds.qbm --benches 6,15 --out"
const not_a_report = "it isn't empty or an earlier report, so it's left alone"
const last_report = "Bench (m) of the last good report"

// What is saved.

test "--out saves just what would be printed, to a free name, an empty file or a report"
    with scenarios {
  command = "table beds.qbm --benches 6,15 {each("--bands 80", "--csv")}"
  name = each("report.txt", "report.csv", "report.qbm")
  earlier: Text? = each(none, "", "Bench (m)", "zone,floor_m,top_m,", last_report.repeat(1000))
  with_beds(() => {
    if earlier is some(text) { write_file(name, text) }
    expect run_command("{command} --out {name}") == CommandResult {}
    expect read_file(name) == run_command(command).stdout
  })
}

test "each rerun replaces the report, in either format" with scenarios {
  with_beds(
    () => for options in ["--csv", "--bands 80", "--csv"] {
      command = "table beds.qbm --benches 6,15 {options}"
      expect run_command("{command} --out report.txt") == CommandResult {}
      expect read_file("report.txt") == run_command(command).stdout
    }
  )
}

// Runs that are refused.

test "--out changes no refusal, and a refusal leaves the file as it was" with scenarios {
  (arguments, exit_code, word) = each(
    ("beds.qbm --benches 6,l5", 2, "l5"),
    ("beds.qbm --benches 6,15 --bands 101", 2, "101"),
    ("beds.qbm", 2, "--benches"),
    ("absent.qbm --benches 6,15", 2, "no such file"),
    ("bad.qbm --benches 6,15", 1, "loop"),
  )
  name = each("new.txt", "old.txt", "absent/report.txt", "beds.qbm")
  with_beds(() => {
    expect run_command("sample looped bad.qbm") == CommandResult {}
    write_file("old.txt", last_report)
    earlier = scenarios.read_file_bytes(name)
    outcome = run_command("table {arguments} --out {name}")
    expect outcome.exit_code == exit_code and outcome.stdout == "" and outcome.stderr.contains(word)
    expect outcome == run_command("table {arguments}")
    expect scenarios.read_file_bytes(name) == earlier
    expect read_file("new.txt") is none
  })
}

test "a second --out, or one with no value, exits with 2" with scenarios {
  (rest, message) = each(
    (" a.txt --out b.txt", "--out was given twice"),
    ("", "--out needs a value after it: FILE"),
    ("=", "--out: the path is empty"),
    (" --csv", "--out: for a file whose name looks like an option, write ./NAME"),
  )
  with_beds(() => {
    expect run_command("{save_table}{rest}") == refusal(2, "{message} (see --help)")
    expect read_file("a.txt") is none and read_file("b.txt") is none
  })
}

test "--out makes no folder" with scenarios {
  with_beds(() => {
    expect run_command("{save_table} absent/report.txt")
      == refusal(3, "\"absent/report.txt\": no such file or folder")
  })
}

// Files that are left alone.

test "--out never replaces a model: its own, another or a corrupt one" with scenarios {
  name = each("beds.qbm", "other.csv", "looped.qbm", "cut.qbm", "damaged.qbm")
  with_beds(() => {
    expect run_command("sample beds other.csv") == CommandResult {}
    expect run_command("sample looped looped.qbm") == CommandResult {}
    write_file("cut.qbm", "QBM1")
    write_file("damaged.qbm", concat(["X".bytes, samples.model_bytes(:beds)[1..]]))
    earlier = scenarios.read_file_bytes(name)
    expect run_command("{save_table} {name}") == refusal(3, "{name}: {not_a_report}")
    expect scenarios.read_file_bytes(name) == earlier
  })
}

test "--out leaves a CSV of blocks alone" with scenarios {
  blocks = "{each("", ",,,,,,,\n")}{first_row}5,5,5,10,10,10,2.5,90\n"
  with_beds(() => {
    write_file("blocks.csv", blocks)
    expect run_command("{save_table} blocks.csv --csv") == refusal(3, "blocks.csv: {not_a_report}")
    expect read_file("blocks.csv") == blocks
  })
}

test "--out leaves a file that only nearly starts as a report does" with scenarios {
  text = each(
    "\n",
    "QBM",
    "Bench (m",
    "bench (m)",
    " Bench (m)",
    "zone,floor_m,top_m",
    "zone;floor_m;top_m;",
    "\u{feff}zone,floor_m,top_m,",
    "\"zone\",\"floor_m\",\"top_m\",",
  )
  with_beds(() => {
    write_file("report.txt", text)
    expect run_command("{save_table} report.txt") == refusal(3, "report.txt: {not_a_report}")
    expect read_file("report.txt") == text
  })
}

expect is_device_name(each("/dev/stdout", "//dev/fd/1", "/./dev/stderr", "/sys/x"))
expect not is_device_name(each("dev/report", "/devon/report", "/home/dev/x", "/dev/shm/x", "/"))

// Failing disks, and runs at the same time.

test "a report that doesn't fit on the disk leaves the file as it was" with scenarios {
  earlier: Text? = each(none, last_report)
  with_beds(() => {
    if earlier is some(text) { write_file("report.txt", text) }
    scenarios.set_disk_fault(:full)
    expect run_command("{save_table} report.txt") == refusal(3, "\"report.txt\": the disk is full")
    expect read_file("report.txt") == earlier
  })
}

test "a kill, a power cut or a failing disk never leaves part of a report" with scenarios {
  has_earlier = each(false, true)
  with_beds(() => {
    if has_earlier { write_file("report.txt", last_report) }
    scenarios.check_all_or_nothing("{save_table} report.txt")
  })
}

test "of two reports saved to one name at once, one is left whole" with scenarios {
  command = "{save_table} report.txt"
  with_beds(() => {
    write_file("report.txt", last_report)
    scenarios.check_concurrent(command, "{command} --csv")
  })
}

test "a report doesn't replace a model that's made while it's being saved" with scenarios {
  with_beds(() => scenarios.check_concurrent("{save_table} new.qbm", "sample beds new.qbm"))
}
