// The `quarry` command. Only this module reaches files and the terminal.
part out_file

import cli
import io
import system
import ./block_csv { ReadOptions }
import ./block_import
import ./failure { Failure, bad_contents, bad_input, not_written }
import ./fault { Fault }
import ./header_rules
import ./layout
import ./model_file { ModelFile }
import ./node_rules
import ./octree
import ./plan { Plan }
import ./report
import ./rock { Cell }
import ./samples { Sample }
import ./tally { tally }

// Turns an octree model of a quarry into tonnage tables.
type Command =
  | table(model: cli.File, TableOptions)  // print tonnes and average grade by bench and grade band
  | sample(name: Sample, file: cli.File)  // make beds, hill, shared, looped or out-of-range
  | import(blocks: cli.File, model: cli.File, ImportOptions)  // make a model from a CSV of blocks

data TableOptions {
  benches: Text,          // the elevations between benches, in metres, as in 100,110,120
  bands: Text = "0,100",  // the cut-off grades between bands, in percent, as in 50,85
  csv: Bool,              // print CSV, with no totals
  out: cli.File?,         // save the report to this file, which may be empty or an earlier report
}

data ImportOptions {
  columns: Text?,        // other headings for the columns, as in x=XC,grade=CaCO3
  missing_grade: Text?,  // the grade for rock whose grade is blank or negative
}

Command is cli.Cli

TableOptions is cli.Cli {
  benches as "--benches ELEVATIONS", bands as "--bands CUTOFFS", out as "--out FILE"
}

ImportOptions is cli.Cli {
  columns as "--columns NAMES", missing_grade as "--missing-grade PERCENT"
}

fn load_cells(model: cli.File) -> List<Cell> {
  claim if succeeds { rock.fit_in_largest_cube(result) }

  // Any file under 4 GiB is read, and its bytes alone decide between its cells and exit code 1.
  claim before io.read(path, max_bytes) { path == model.path() and max_bytes == (1 << 32) - 1 }
  claim io.read.calls.size == 1
  claim if io.read failed _ { fails Failure { exit_code: 2, .. } }
  claim every io.read(_, _) returned bytes {
    if ModelFile(bytes) returns file and node_rules.is_sound(file) {
      succeeds and result == octree.read_cells(file)
    } else {
      fails Failure { exit_code: 1, .. }
    }
  }

  bytes = io.read(model.path(), max_bytes: layout.max_file_size) catch e { fail bad_input("{e}") }
  octree.read_cells(ModelFile(bytes)) catch Fault(fault) {
    fail bad_contents(model.text(), "{fault}")
  }
}

fn write_table(model: cli.File, options: TableOptions) {
  claim never uses files except [files.read, io.save_new, io.save]
  claim never panics

  // Nothing is written for a model that's refused. Otherwise it's the report of all its cells.
  claim before io.with_stdout(_) { options.out is none and load_cells(model) returned _ }
  claim before save_report(file, text) {
    options.out == file and is_report_of_model(text, model, options)
  }

  claim if succeeds { has_written_report(model, options) }

  // A table that couldn't be written never passes for a success, or for a bad model or argument.
  claim if io.with_stdout failed _ or save_report failed _ { fails Failure { exit_code: 3, .. } }

  plan = Plan.parse(options.benches, options.bands) catch e { fail bad_input(e.message) }
  bands = tally(load_cells(model), plan)
  text = if options.csv { report.as_csv(bands, plan) } else { report.as_table(bands, plan) }
  if options.out is some(file) { save_report(file, text) } else { print_text(text) }
}

fn print_text(text: Str) {
  io.with_stdout(print => print(text)) catch e { fail not_written("the output is incomplete: {e}") }
}

fn write_sample(sample: Sample, file: cli.File) {
  claim if io.save_new failed _ { fails Failure { exit_code: 3, .. } }

  io.save_new(file.path(), samples.model_bytes(sample)) catch e { fail not_written("{e}") }
}

fn import_blocks(blocks: cli.File, model: cli.File, options: ImportOptions) {
  // A refusal saves nothing and prints nothing.
  claim before io.save_new(_, _, _) { block_import.convert returned _ }
  claim before io.with_stdout(_) { io.save_new returned _ }
  claim if succeeds { has_imported(blocks, model, options) }

  read_options = ReadOptions.parse(options.columns, options.missing_grade) catch e {
    fail bad_input(e.message)
  }

  bytes = io.read(blocks.path()) catch e { fail bad_input("{e}") }
  imported = block_import.convert(bytes, read_options) catch e {
    fail bad_contents(blocks.text(), e.message)
  }

  io.save_new(model.path(), imported.model) catch e { fail not_written("{e}") }
  print_text(imported.summary)
  if block_csv.unended_line(bytes) is some(line) {
    warning = "{blocks.text()}: line {line} has no line end, so the file may be cut short"
    Log.line("quarry: {system.unquoted_line(warning)}")
  }
}

fn run() {
  claim if succeeds { has_done_as_asked() }

  // A second --benches would otherwise replace the first, with no warning.
  command = cli.read<Command>("quarry", reject_repeats: true, prints_help: false) catch e {
    if e.reason is :help { return print_text(e.help.map(line => "{line}\n").join("")) }
    fail bad_input("{e} (see --help)")
  }

  match command {
    :table(model, options) => write_table(model, options)
    :sample(name, file) => write_sample(name, file)
    :import(blocks, model, options) => import_blocks(blocks, model, options)
  }
}

fn main() -> u8 {
  // Both writes are all or nothing, and only `io.save` can replace a file.
  claim never uses files except [files.read, io.save_new, io.save]

  // The five samples depend on no input, and the tests make them all. The writer is only tested
  // too, so `read_back` panics if an imported model isn't sound.
  claim never panics except [
    samples.hill_rock,
    samples.beds_with_last_link,
    block_import.read_back,
    writer.encode,
    writer.count_parents,
    writer.Sections.add,
    prelude.Slice.sum,
    "deep recursion",
    "deep values",
  ]

  // An exit code of 0 means that what the command line asks for was done.
  claim if result == 0 { has_done_as_asked() }

  // `table` saves nothing but its whole report, where --out says, whether or not it succeeds.
  claim cli.read.calls.size == 1
  claim before io.save_new(path, bytes, _) {
    any cli.read<Command>(_, _, _, _, _) returned command {
      command is :sample(_, _) | :import(_, _, _) or asks_to_save(command, path, bytes)
    }
  }

  // Nothing else replaces a file, and that file has just been looked at.
  claim before io.save(path, bytes, _) {
    (any cli.read<Command>(_, _, _, _, _) returned command { asks_to_save(command, path, bytes) })
      and last may_replace(path) returned true
  }

  // Whatever is replaced was empty or an earlier report, unless it has changed since it was read.
  claim before io.save(path, _, _) {
    io.stat(path) returned none or every contents: List<u8> {
      if io.holds(path.display(), contents) { is_empty_or_starts_as_report(contents) }
    }
  }

  claim every cli.read<Command>(_, _, _, _, _) failed e { e.reason is :help or result == 2 }
  claim if Plan.parse failed _ or ReadOptions.parse failed _ or io.read failed _ { result == 2 }

  // Nothing else makes it fail.
  claim result == 0
    or (any cli.read<Command>(_, _, _, _, _) failed e { e.reason is not :help })
    or Plan.parse failed _
    or load_cells failed _
    or ReadOptions.parse failed _
    or io.read failed _
    or block_import.convert failed _
    or io.with_stdout failed _
    or save_report failed _
    or has_failed_to_save_model()

  claim if ModelFile.new failed _ or octree.read_cells failed _ { result == 1 }
  claim if block_import.convert failed _ { result == 1 }
  claim if io.with_stdout failed _ or save_report failed _ or has_failed_to_save_model() {
    result == 3
  }

  // These can't report a failure, so output that they lost would look like a crash.
  claim Console.print never called and Console.line never called

  run() catch failure {
    return io.report(failure.exit_code, "quarry: {system.unquoted_line(failure.message)}")
  }

  0
}

// The rest is for the claims.

// The command line asks for help, or for a command whose output has been written.
spec fn has_done_as_asked() -> Bool {
  (any cli.read<Command>(_, _, _, _, _) returned command { has_written_output(command) })
    or any cli.read<Command>(_, _, _, _, _) failed e { e.reason is :help }
}

spec fn has_written_output(command: Command) -> Bool {
  match command {
    :table(model, options) => has_written_report(model, options)
    :sample(name, file) => any io.save_new(path, bytes, _) returned _ {
      path == file.path() and bytes == samples.model_bytes(name)
    }
    :import(blocks, model, options) => has_imported(blocks, model, options)
  }
}

// The report is all that has been printed, or else it's been saved and nothing has been printed.
spec fn has_written_report(model: cli.File, options: TableOptions) -> Bool {
  any load_cells(loaded) returned cells {
    loaded == model
      and report_of(cells, options) is some(text)
      and if options.out is some(file) {
        has_saved(file, text) and io.printed() == ""
      } else {
        io.printed() == text
      }
  }
}

// This is `table` with --out, and these are its file and its report.
spec fn asks_to_save(command: Command, path: Path, bytes: [u8]) -> Bool {
  command is :table(model, options)
    and options.out is some(file)
    and path == file.path()
    and is_report_of_model(bytes, model, options)
}

// These bytes are the whole report of this model, with these options.
spec fn is_report_of_model(bytes: [u8], model: cli.File, options: TableOptions) -> Bool {
  any load_cells(loaded) returned cells {
    loaded == model and report_of(cells, options) is some(text) and bytes == text.bytes
  }
}

// This doesn't depend on --out. It's none if the benches or the bands are refused.
spec fn report_of(cells: List<Cell>, options: TableOptions) -> Text? {
  if Plan.parse(options.benches, options.bands) returns asked {
    bands = tally(cells, asked)
    if options.csv { report.as_csv(bands, asked) } else { report.as_table(bands, asked) }
  } else {
    none
  }
}

// A report's `save_new` doesn't count, since that goes on to replace the file.
spec fn has_failed_to_save_model() -> Bool { io.save_new failed _ and save_report never called }

// The model of this file's blocks has been saved, and its summary is all that has been printed.
spec fn has_imported(blocks: cli.File, model: cli.File, options: ImportOptions) -> Bool {
  any block_import.convert(bytes, used) returned imported {
    (any io.read(path, _) returned contents { path == blocks.path() and contents == bytes })
      and (any ReadOptions.parse(columns, grade) returned asked {
        columns == options.columns and grade == options.missing_grade and identical(asked, used)
      })
      and (any io.save_new(path, saved, _) returned _ {
        path == model.path() and saved == imported.model
      })
      and io.printed() == imported.summary
  }
}
