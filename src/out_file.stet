// Saves a report for `table --out`, and decides what that may replace. It's a part of main, so that
// package.stet can keep the files to one module.
part of main

fn save_report(file: cli.File, text: Str) {
  claim succeeds or fails Failure { exit_code: 3, .. }

  // It succeeds just when the report was saved, and only another file or an error stops that.
  claim succeeds == has_saved(file, text)
  claim succeeds
    or may_replace returned false
    or may_replace failed _
    or io.save failed _
    or any io.save_new(_, _, _) failed e { e.reason is not :exists }

  create_or_replace(file, text) catch io.Error(e) { fail not_written("{e}") }
}

fn create_or_replace(file: cli.File, text: Str) {
  // Taking a free name in one step keeps a model that another run makes meanwhile.
  io.save_new(file.path(), text) catch io.Error { reason: :exists, .. } {
    if not may_replace(file.path()) {
      fail not_written("{file.text()}: it isn't empty or an earlier report, so it's left alone")
    }

    io.save(file.path(), text)
  }
}

// This fails for anything but an ordinary file or a free name: a pipe or a device can't be looked
// into safely, or replaced whole.
fn may_replace(path: Path) -> Bool {
  claim never uses files except [files.read]

  // Unless the name is free, the file's first bytes decide, and no sound model passes.
  claim every contents: List<u8> {
    if succeeds and io.holds(path.display(), contents) and not io.stat(path) returned none {
      result == is_empty_or_starts_as_report(contents)
        and not (result and header_rules.is_sound(contents))
    }
  }

  stat = io.stat(path) else return true
  if stat.kind is :folder { fail io.error(path, :is_folder) }
  if stat.kind is not :file or is_device_name(path.display()) { fail io.error(path, :not_file) }

  var start = List.filled(report.longest_start, u8(0))
  size = io.open(path).read_at(0, edit start)
  size == 0 or report.starts_like_report(start[..size])
}

// `io.save` writes straight to these names, even if one leads to an ordinary file, as /dev/stdout
// may. It goes by their spelling, and itself refuses other routes to a standard stream.
fn is_device_name(path: Str) -> Bool {
  names = path.split('/').filter(name => name != "" and name != ".")
  path.starts_with("/") and names is ["dev" | "sys", ..] and names is not ["dev", "shm", ..]
}

// The rest is for the claims.

spec fn has_saved(file: cli.File, text: Str) -> Bool {
  (any io.save_new(path, bytes, _) returned _ { path == file.path() and bytes == text.bytes })
    or any io.save(path, bytes, _) returned _ { path == file.path() and bytes == text.bytes }
}

// These are README.md's words. They're spelled out so that a slip in report.stet can't change them.
spec fn is_empty_or_starts_as_report(contents: [u8]) -> Bool {
  contents.is_empty()
    or contents.starts_with("Bench (m)")
    or contents.starts_with("zone,floor_m,top_m,")
}
