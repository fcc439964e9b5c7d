// starcheck [--rows] [FILE]
//
// Exits with 0 if the report passed, 1 if it has errors, and 2 if it couldn't be read.
must only panic explicitly

import cli
import io
import ./checker { Checker }

// Checks a variable star report in the AAVSO Extended File Format, and lists its problems by line.
data Options {
  file: cli.FileOrDash?,  // the report; standard input if it's - or left out
  rows: Bool,             // also print what each row was understood to say
}

Options is cli.Cli { file as "FILE" }

// Prints the problems and the summary, and returns whether the report passed.
fn check_report(options: Options) -> Bool {
  var checker = Checker(Clock.now()), line_number = 0
  io.reader_or_stdin(options.file?.path()).each_line(line => {
    line_number += 1
    checked = checker.check_line(line)
    if options.rows and checked.reading is some(reading) {
      Console.print("line {line_number}: {reading.describe()}")
    }

    for problem in checked.problems { Console.print("line {line_number}: {problem.describe()}") }
  })

  for problem in checker.finish() { Console.print("end of report: {problem.describe()}") }
  Console.print(checker.tally.summary())
  Console.print(checker.tally.verdict())
  checker.tally.passed()
}

fn main() -> u8 {
  options = cli.read<Options>("starcheck") catch e { return cli.report(e) }
  passed = check_report(options) catch e { return io.report(2, "starcheck: {e}") }
  if passed { 0 } else { 1 }
}
