// The command that drives the library in bookings/.
import cli
import io
import system
import ./bookings/alternatives { compare }
import ./glasgow { Clocks }
import ./input
import ./report

// Prints what each interpreter is owed, and the cost of each proposed alternative.
data Options {
  file: cli.FileOrDash?,  // the terms and bookings, as JSON (standard input if there's none)
}

Options is cli.Cli { file as "FILE" }

fn price(source: [u8]) -> Text {
  clocks = Clocks.new()
  given = input.read(source, clocks)
  report.write(compare(given.diary, given.alternatives), clocks)
}

fn complain(exit_code: u8, message: Str) -> u8 {
  io.report(exit_code, "bookings: {system.unquoted_line(message)}")
}

fn main() -> u8 {
  options = cli.read<Options>("bookings") catch e { return cli.report(e) }
  source = io.reader_or_stdin(options.file?.path()).read_all() catch e { return complain(2, "{e}") }
  text = price(source) catch e { return complain(1, "{e}") }
  io.write_stdout(text) catch e { return complain(3, "the output is incomplete: {e}") }

  0
}
