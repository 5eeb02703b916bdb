// `quarry sample`, from end to end.
import server/scenarios { CommandResult, read_file, run_command, write_file }
import ./main { refusal, with_empty_disk }

test "a sample never replaces a file" with scenarios {
  with_empty_disk(() => {
    write_file("mine.qbm", "a year's drilling")
    expect run_command("sample beds mine.qbm") == refusal(3, "\"mine.qbm\": it already exists")
    expect read_file("mine.qbm") == "a year's drilling"
  })
}

test "a sample that can't be saved exits with 3, and leaves no file" with scenarios {
  with_empty_disk(() => {
    scenarios.set_disk_fault(:full)
    expect run_command("sample beds new.qbm") == refusal(3, "\"new.qbm\": the disk is full")
    expect read_file("new.qbm") is none
  })
}

test "of two samples saved to one name at once, just one is written" with scenarios {
  with_empty_disk(() => scenarios.check_concurrent("sample beds new.qbm", "sample looped new.qbm"))
}
