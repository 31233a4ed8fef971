import cli
import io
import system
import ./day_report { day_report }
import ./report { report }
import ./schedule { plan_day }
import ./search { best_plan }
import ./sheet { Job, SheetError }
import ./station { Station }

// Plans how to fill diving cylinders from storage banks. It reads FILE, or standard input, which
// has lines like these:
//
//   filling 35 C
//   sea 26 C
//   compressor 250 L/min
//   bank A 50 L 300 bar
//   cylinder 1 12 L 50 bar rated 232 bar
//   cylinder 2 12 L 30 bar rated 232 bar overdue
//
// To fill only as far as gives a promised pressure in the sea, add a line such as:
//
//   target 200 bar
//
// To plan a whole day, rate every bank, and put the cylinders in rounds:
//
//   bank A 50 L 180 bar rated 300 bar
//   charge as needed
//   round morning
//   cylinder 1 12 L 50 bar rated 232 bar
//   charge 45 min
//   round noon
//   cylinder 1 12 L 60 bar rated 232 bar
data Options { file: cli.File? }

Options is cli.Cli { file as "FILE" }

fn read_job(file: cli.File?) -> Job {
  bytes = io.reader_or_stdin(file?.path()).read_all()
  text = bytes.utf8() else fail SheetError { message: "the sheet isn't UTF-8 text" }
  sheet.read(text)
}

fn main() -> u8 {
  // Only the two reports require a safe plan, so nothing else may reach the page.
  claim never uses Stdout except [io.write_stdout, cli.read, cli.report]  // cli prints the help.
  claim before io.write_stdout(bytes) {
    any report returned page { bytes == page.bytes }
      or any day_report returned page { bytes == page.bytes }
  }

  options = cli.read<Options>("cascade") catch e { return cli.report(e) }
  job = read_job(options.file) catch e {
    return match e {
      SheetError(error) => io.report(1, "cascade: {system.unquoted_line(error.message)}")
      io.Error(error) => io.report(2, "cascade: {error}")
    }
  }

  text = match job {
    :single(boat) => {
      station = Station(boat)
      report(station, best_plan(station))
    }
    :day(day) => day_report(day, plan_day(day))
  }

  io.write_stdout(text) catch e { return io.report(3, "cascade: the plan is incomplete: {e}") }

  0
}
