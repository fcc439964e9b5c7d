// These tests run the real main on a simulated machine. The ones here are about the command line,
// the input and the terminal. Each feature's examples are in scenes/, and its model is in models/.
import server/scenarios { CommandResult, run_command }
import ./helpers { damaged, good_row, header_text, report_of, row_of }

with scenarios

// Runs the command to its end on a new machine, which has `files`.
pub fn run(arguments: Str, input: [u8] = [], files: [(Str, [u8])] = []) -> CommandResult {
  var outcome = CommandResult {}
  scenarios.run(main, autostart: false, files: files, () => {
    outcome = run_command(arguments, input: input)
  })

  outcome
}

test "problems are listed by line, from a file or standard input" {
  report = "# fine\n\n# \u{7}\n{header_text()}{good_row}"
  stdout = """
    line 2: warning: the line is blank; remove it, or begin it with #
    line 3: error: the line has a control character
    1 row: 1 measurement, 0 fainter-than limits
    Failed: 1 error, 1 warning

    """
  expect run("report.txt", files: [("report.txt", report)])
    == CommandResult { exit_code: 1, stdout }
  expect run("", report) == CommandResult { exit_code: 1, stdout }
  expect run("-", report) == CommandResult { exit_code: 1, stdout }
}

test "a report that can't be read gets no verdict" {
  expect run(each("x", "--compare --range x"))
    == CommandResult { exit_code: 2, stderr: "starcheck: \"x\": no such file or folder\n" }
}

test "a report saved on Windows passes" {
  report = "\u{feff}{header_text()}{good_row}\n".replace("\n", "\r\n")
  expect run("", report) == CommandResult {
    stdout: "1 row: 1 measurement, 0 fainter-than limits\nPassed: 0 errors, 0 warnings\n",
  }
}

test "a warning doesn't let a name control the terminal" {
  row = row_of(stars: "105\u{1b}[2J,na,110,11.090")
  lost_row = row_of(name: "#REF!\u{1b}[2J")
  stdout = """
    line 6: error: the line has a control character
    line 6: warning: CMAG gives no magnitude for comparison star "105\u{fffd}[2J"
    line 7: error: the line has a control character
    line 7: warning: the line looks like a row whose NAME is "#REF!\u{fffd}[2J", but its # makes it a comment
    1 row: 1 measurement, 0 fainter-than limits
    Failed: 2 errors, 2 warnings

    """
  expect run("", report_of([row, lost_row])) == CommandResult { exit_code: 1, stdout }
}

test "a wrong command line gets no verdict" {
  arguments = each("--row", "a.txt b.txt")
  outcome = run(arguments, header_text() + good_row)
  expect outcome.exit_code == 2 and outcome.stdout == ""
}

test "a damaged report gets a verdict, and can't control the terminal" (damage: List<(u16, u8)>) {
  excel_row = row_of(date: "9/10/1997 2:57 PM")
  report = damaged(report_of([good_row, "#DATE=EXCEL"]) + excel_row, damage)
  outcome = run("--rows", report)
  verdict = outcome.stdout.lines().last() else ""
  expect (verdict.cut(':').0, outcome.exit_code) is ("Passed", 0) | ("Failed", 1)
  expect not outcome.stdout.replace("\n", "").has_controls()
}
