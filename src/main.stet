import cli
import io
import system
import ./report { report }
import ./search { best_plan }
import ./sheet { SheetError }
import ./station { Station }

// Plans how to fill diving cylinders from storage banks. It reads FILE, or standard input, which
// has lines like these:
//
//   filling 35 C
//   sea 26 C
//   compressor 250 L/min
//   bank A 50 L 300 bar
//   cylinder 1 12 L 50 bar rated 232 bar
//   cylinder 2 12 L 30 bar rated 232 bar overdue
data Options { file: cli.File? }

Options is cli.Cli { file as "FILE" }

fn read_station(file: cli.File?) -> Station {
  bytes = io.reader_or_stdin(file?.path()).read_all()
  text = bytes.utf8() else fail SheetError { message: "the sheet isn't UTF-8 text" }
  Station(sheet.read(text))
}

fn main() -> u8 {
  // Only `report` requires a safe plan, so nothing else may reach the page.
  claim never uses Stdout except [io.write_stdout, cli.read, cli.report]  // cli prints the help.
  claim before io.write_stdout(bytes) {
    any report returned page { bytes == page.bytes }
  }

  options = cli.read<Options>("cascade") catch e { return cli.report(e) }
  station = read_station(options.file) catch e {
    return match e {
      SheetError(error) => io.report(1, "cascade: {system.unquoted_line(error.message)}")
      io.Error(error) => io.report(2, "cascade: {error}")
    }
  }

  io.write_stdout(report(station, best_plan(station))) catch e {
    return io.report(3, "cascade: the plan is incomplete: {e}")
  }

  0
}
