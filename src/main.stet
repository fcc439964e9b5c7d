// starcheck [--rows] [--compare] [--range] [FILE]
//
// Exits with 0 if the report passed, 1 if it has errors, 2 if it couldn't be read, and 101 if the
// output couldn't be written.
must only panic explicitly

import cli
import io
import ./checker { CheckedLine, Checker, Line }
import ./options/accepted_row { AcceptedRow }
import ./options/compare/comparer { ComparerOutput, Comparer }
import ./options/range/range_table { RangeTable }
import ./problem { has_error }

// Checks a variable star report in the AAVSO Extended File Format, and lists its problems by line.
data Options {
  file: cli.FileOrDash?,  // the report; standard input if it's - or left out
  rows: Bool,             // also print what each row was understood to say
  compare: Bool,          // also compare the rows with each other
  range: Bool,            // also print each star's range of brightness in each filter
}

Options is cli.Cli { file as "FILE" }

// Prints the problems and the summary, and returns whether the report passed.
fn check_report(options: Options) -> Bool {
  // These hold whatever the options, so none can change the verdict or hide a line's problem.
  // It passes only if no line got an error, and a row was read.
  claim if succeeds and result {
    every Checker.check_line returned checked { not has_error(checked.problems) }
  }

  claim if succeeds and result {
    any Checker.check_line returned checked { checked.reading is not none }
  }

  // It only fails for an error that was found.
  claim if succeeds and not result {
    (any Checker.check_line returned checked { has_error(checked.problems) })
      or any Checker.finish returned problems { has_error(problems) }
  }

  // The last line that's printed says the same.
  claim if succeeds {
    last Console.print(text) returned _ and text.starts_with("Passed") == result
  }

  // What's found in each line is printed once, with that line's number.
  claim before print_findings(number, checked, _) {
    number == Checker.check_line.calls.size
      and last Checker.check_line returned latest
      and identical(latest, checked)
  }

  claim if succeeds { print_findings.calls.size == Checker.check_line.calls.size }

  // Rows are only compared, and kept, if that was asked for.
  claim if not options.compare { Comparer.add never called }
  claim if not options.range { RangeTable.add never called }

  // Each is handed over with its own line number, bytes and reading, and never if it has an error.
  claim before Comparer.add(_, row, _) {
    row.line_number == Checker.check_line.calls.size
      and last Checker.check_line(_, line) returned checked
      and row.is_taken_from(line, checked)
  }

  claim before RangeTable.add(_, row) {
    row.line_number == Checker.check_line.calls.size
      and last Checker.check_line(_, line) returned checked
      and row.is_taken_from(line, checked)
  }

  var checker = Checker(Clock.now()), comparer = Comparer(), ranges = RangeTable()
  var line_number = 0
  io.reader_or_stdin(options.file?.path()).each_line(bytes => {
    line_number += 1
    line = Line(bytes)
    checked = checker.check_line(line)
    print_findings(line_number, checked, show_reading: options.rows)
    if not (options.compare or options.range) { return }

    row = AcceptedRow.of(line_number, line, checked) else return
    if options.compare { comparer.add(row, checker.header) }
    if options.range { ranges.add(row) }
  })

  for problem in checker.finish() { Console.print("end of report: {problem.describe()}") }
  if options.compare {
    compared = comparer.finish()
    print_compared(compared)
    checker.count_findings(compared.findings)
  }

  print_ranges(ranges)
  Console.print(checker.tally.summary())
  Console.print(checker.tally.verdict())
  checker.tally.passed()
}

fn print_findings(line_number: Int, checked: CheckedLine, show_reading: Bool) {
  claim if show_reading and checked.reading is some(reading) {
    any Console.print(text) returned _ { text == "line {line_number}: {reading.describe()}" }
  }

  claim every problem in checked.problems {
    any Console.print(text) returned _ { text == "line {line_number}: {problem.describe()}" }
  }

  if show_reading and checked.reading is some(reading) {
    Console.print("line {line_number}: {reading.describe()}")
  }

  for problem in checked.problems { Console.print("line {line_number}: {problem.describe()}") }
}

fn print_compared(compared: ComparerOutput) {
  for found in compared.findings {
    Console.print("line {found.line}: {found.problem.describe()}")
  }

  for summary in compared.summaries { Console.print(summary) }
}

fn print_ranges(ranges: RangeTable) {
  claim before Console.print(text) {
    any _, range in ranges.by_key { text == range.describe() }
  }

  for _, range in ranges.by_key { Console.print(range.describe()) }
}

fn main() -> u8 {
  // A verdict's exit code is only given once all that was printed has been written.
  claim if result <= 1 {
    after check_report(_) returned _ { Stdout.flush returned :done }
  }

  claim every Stdout.flush returned outcome {
    if outcome is :failed(reason) {
      result == if reason is :closed { 141 } else { 101 }
    }
  }

  claim after check_report(_) returned true { result == 0 or Stdout.flush returned :failed(_) }
  claim after check_report(_) returned false { result == 1 or Stdout.flush returned :failed(_) }
  claim if check_report failed _ { result == 2 }

  options = cli.read<Options>("starcheck") catch e { return cli.report(e) }
  passed = check_report(options) catch e { return io.report(2, "starcheck: {e}") }

  // The runtime only reports lost output by itself if main returns 0.
  match Stdout.flush() {
    :done => if passed { 0 } else { 1 }
    :failed(:closed) => 141  // A reader such as head has seen enough.
    :failed(_) => io.report(101, "The program couldn't write its standard output.")
  }
}
