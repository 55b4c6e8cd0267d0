// The command: it reads the two files, checks the cables, and writes the results.
import cli
import file_details
import io
import system
import ./cable_file
import ./input { BadLine }
import ./pull_list
import ./report
import ./review
import ./sheet
import ./tray_file
import ./warnings

// Draws cable trays as an isometric SVG, and prints whether each cable is drawn or rejected. Exits
// with 1 if any is rejected.
data Options {
  trays: cli.File,       // the segments and fittings
  cables: cli.File,      // the cable schedule, as CSV
  out: cli.File,         // where to save the drawing
  pull_list: cli.File?,  // where to save the drawn cables' routes and lengths, as CSV
}

Options is cli.Cli {
  trays as "TRAYS", cables as "CABLES", out as "-o --out SVG", pull_list as "--pull-list FILE"
}

// Each case holds the message for the user.
type Failure = bad_input(Text) | write_failed(Text)

// No file is written but the drawing and the pull list.
claim never uses files except [files.read, save_drawing, save_pull_list]

fn read_input<T: Owned>(file: cli.File, parse: fn(Str) -> T fails BadLine) -> T {
  text = io.read_text(file.path()) catch e { fail Failure.bad_input(e.unquoted()) }
  parse(text) catch e { fail Failure.bad_input("{file}:{e.line}: {e.message}") }
}

fn save_drawing(options: Options, drawing: Str) {
  // The drawing never replaces an input.
  claim never uses files except [io.is_same_file, io.save_or_print]
  claim before io.save_or_print(target, _) {
    io.is_same_file(options.out.path(), options.trays.path()) returned false
      and io.is_same_file(options.out.path(), options.cables.path()) returned false
      and identical(target, options.out.path())
  }

  out = options.out.path()
  {
    if io.is_same_file(out, options.trays.path()) or io.is_same_file(out, options.cables.path()) {
      fail Failure.bad_input("{options.out} is an input, and the drawing would replace it")
    }

    io.save_or_print(out, add => add(drawing))
  } catch io.Error(e) {
    fail Failure.write_failed("the drawing wasn't saved: {e.unquoted()}")
  }
}

// Whether two names lead to one file, or would if it were there.
fn is_same_place(first: Path, second: Path) -> Bool {
  if io.is_same_file(first, second) { return true }
  if io.stat(first) is not none or io.stat(second) is not none { return false }

  // A save follows a link even if it leads to nothing yet.
  (one, other) = (file_details.resolve_link(first), file_details.resolve_link(second))
  io.is_within(one, other) and io.is_within(other, one)
}

fn check_pull_list(options: Options, file: cli.File) {
  {
    if io.is_same_file(file.path(), options.trays.path())
        or io.is_same_file(file.path(), options.cables.path()) {
      fail Failure.bad_input("{file} is an input, and the pull list would replace it")
    }

    if is_same_place(file.path(), options.out.path()) {
      fail Failure.bad_input("{file} is the drawing, and the pull list would replace it")
    }
  } catch io.Error(e) {
    fail Failure.write_failed("nothing was saved: {e.unquoted()}")
  }
}

fn save_pull_list(options: Options, file: cli.File, rows: Str) {
  // The pull list never replaces an input or the drawing.
  claim never uses files except [files.read, io.save_or_print]
  claim before io.save_or_print(target, _) {
    io.is_same_file(file.path(), options.trays.path()) returned false
      and io.is_same_file(file.path(), options.cables.path()) returned false
      and io.is_same_file(file.path(), options.out.path()) returned false
      and identical(target, file.path())
  }

  // On a disk that ignores case, a clash may only show now that the drawing is there.
  check_pull_list(options, file)
  io.save_or_print(file.path(), add => add(rows)) catch e {
    fail Failure.write_failed("the pull list wasn't saved: {e.unquoted()}")
  }
}

// Returns whether every cable is drawn.
fn run(options: Options) -> Bool {
  // The drawing, the report and the result all come from one review, of all that was read.
  claim review.run.calls.size <= 1
  claim before review.run(layout, schedule) {
    (any tray_file.read(_) returned trays { identical(layout, trays) })
      and any cable_file.read(_) returned whole { identical(schedule, whole.cables[..]) }
  }

  claim if succeeds {
    any review.run(layout, _) returned checked {
      result == (every outcome in checked.outcomes { outcome.verdict is :drawn })
        and io.write_stdout(report.text(layout, checked).bytes) returned _
        and any sheet.draw(drawn, shown, _) returned drawing {
          identical(drawn, layout)
            and identical(shown, checked)
            and save_drawing(_, drawing) returned _
        }
    }
  }

  // So does the pull list, and nothing is written if it would replace another file.
  claim if succeeds and options.pull_list is not none {
    any review.run(layout, _) returned checked {
      any pull_list.text(measured, listed) returned rows {
        identical(measured, layout)
          and identical(listed, checked)
          and save_pull_list(_, _, rows) returned _
      }
    }
  }

  claim before save_drawing(_, _) { options.pull_list is none or check_pull_list returned _ }

  layout = read_input(options.trays, tray_file.read)
  schedule = read_input(options.cables, cable_file.read)
  checked = review.run(layout, schedule.cables)
  tray_warnings = warnings.of(layout)

  if options.pull_list is some(file) { check_pull_list(options, file) }
  save_drawing(options, sheet.draw(layout, checked, tray_warnings))
  if options.pull_list is some(file) {
    save_pull_list(options, file, pull_list.text(layout, checked))
  }

  io.write_stdout(report.text(layout, checked)) catch e {
    fail Failure.write_failed("the report is incomplete: {e.text()}")
  }

  for warning in tray_warnings + schedule.warnings { io.print_error(warning.words(id => id)) }
  io.print_error(report.summary(checked))
  checked.rejected_count() == 0
}

fn report_error(exit_code: u8, message: Str) -> u8 {
  io.report(exit_code, "tray-iso: {system.unquoted_line(message)}")
}

fn main() -> u8 {
  options = cli.read<Options>("tray-iso") catch e { return cli.report(e) }
  is_all_drawn = run(options) catch failure {
    return match failure {
      :bad_input(message) => report_error(2, message)
      :write_failed(message) => report_error(3, message)
    }
  }

  if is_all_drawn { 0 } else { 1 }
}
