// These tests run the real main on a simulated machine.
import server/scenarios { CommandResult, run_command }
import ./helpers { good_row, header_text, report_of, rows_with_stars }

with scenarios

// Runs the command to its end on a new machine, which has `files`.
pub fn run(arguments: Str, input: [u8] = [], files: [(Str, [u8])] = []) -> CommandResult {
  var outcome = CommandResult {}
  scenarios.run(main, autostart: false, files: files, () => {
    outcome = run_command(arguments, input: input)
  })

  outcome
}

test "problems are listed by line, from a file or standard input" {
  report = "# fine\n\n# \u{7}\n{header_text()}{good_row}"
  stdout = """
    line 2: warning: the line is blank; remove it, or begin it with #
    line 3: error: the line has a control character
    1 row: 1 measurement, 0 fainter-than limits
    Failed: 1 error, 1 warning

    """
  expect run("report.txt", files: [("report.txt", report)])
    == CommandResult { exit_code: 1, stdout }
  expect run("", report) == CommandResult { exit_code: 1, stdout }
  expect run("-", report) == CommandResult { exit_code: 1, stdout }
}

test "a report that can't be read gets no verdict" {
  expect run("x")
    == CommandResult { exit_code: 2, stderr: "starcheck: \"x\": no such file or folder\n" }
}

test "a report saved on Windows passes" {
  report = "\u{feff}{header_text()}{good_row}\n".replace("\n", "\r\n")
  expect run("", report) == CommandResult {
    stdout: "1 row: 1 measurement, 0 fainter-than limits\nPassed: 0 errors, 0 warnings\n",
  }
}

test "a missing delimiter is reported at the first row, and never guessed" {
  report = "{header_text().replace("#DELIM=,\n", "")}{good_row}\n{good_row}\n"
  stdout = """
    line 5: error: a #DELIM= line is needed before the first row
    line 5: error: the row can't be checked without a valid #DELIM
    line 6: error: the row can't be checked without a valid #DELIM
    2 rows: 0 measurements, 0 fainter-than limits, 2 unreadable
    Failed: 3 errors, 0 warnings

    """
  expect run("", report) == CommandResult { exit_code: 1, stdout }
}

test "a report with no rows fails" {
  report = each("", header_text())
  outcome = run("", report)
  expect outcome.exit_code == 1
  expect outcome.stdout.contains("end of report: error: the report has no rows\n")
}

test "all that an empty report lacks is listed at its end" {
  expect run("", "").stdout.count("end of report: error: ") == 6
}

test "a row with another delimiter than the declared one is an error" {
  report = "{header_text("tab")}{good_row}\n{good_row.replace(",", "\t")}\n"
  stdout = """
    line 6: error: expected 15 fields separated by tabs, but found 1; does #DELIM match the rows?
    2 rows: 1 measurement, 0 fainter-than limits, 1 unreadable
    Failed: 1 error, 0 warnings

    """
  expect run("", report) == CommandResult { exit_code: 1, stdout }
}

test "a limit passes, and isn't counted as a measurement" {
  report = "{header_text()}{good_row.replace("11.235,0.003", "<14.5,na")}\n"
  stdout = "1 row: 0 measurements, 1 fainter-than limit\nPassed: 0 errors, 0 warnings\n"
  expect run("", report) == CommandResult { stdout }
}

test "a delimiter that would take a limit apart is refused" {
  (declared, row) = each(
    ("<", "SS CYG<<14.5<na<V<NO<STD<105<10.593<110<11.090<1.561<na<X16382L<na"),
    (".", "SS CYG.2460702.<14.5.V.NO.STD.105.10.110.11.1.na.X16382L.na"),
  )
  stdout = """
    line 4: error: #DELIM can't be "{declared}", since magnitudes are written with it
    line 6: error: the row can't be checked without a valid #DELIM
    1 row: 0 measurements, 0 fainter-than limits, 1 unreadable
    Failed: 2 errors, 0 warnings

    """
  expect run(each("", "--rows"), "{header_text(declared)}{row}\n")
    == CommandResult { exit_code: 1, stdout }
}

test "an unknown parameter is pointed out, even with a digit, _ or - in its name" {
  rows = """
    SS CYG,2460702.1234,11.235,0.003,V,NO,STD,105,10.593,110,11.090,1.561,na,X16382L,na
    #OBS_CODE=TST02
    #OBS-TYPE=DSLR
    #obscode2 = A
    #2+2=4
    #air mass=1.5
    #-----=-----
    # DATE_FORMAT=HJD
    """
  stdout = """
    line 7: warning: "OBS_CODE" isn't a known parameter, so the line is taken as a comment
    line 8: warning: "OBS-TYPE" isn't a known parameter, so the line is taken as a comment
    line 9: warning: "obscode2" isn't a known parameter, so the line is taken as a comment
    1 row: 1 measurement, 0 fainter-than limits
    Passed: 0 errors, 3 warnings

    """
  expect run("", header_text() + rows) == CommandResult { stdout }
}

test "a #DATE line governs the rows below it" {
  excel_row = good_row.replace("2450702.1234", "9/10/1997 2:57:42 PM")
  report = "{header_text()}{good_row}\n#DATE=EXCEL\n{excel_row}\n#DATE=JD\n{excel_row}\n"
  stdout = """
    line 10: error: DATE must be a Julian date such as 2454101.7563, not "9/10/1997 2:57:42 PM"
    3 rows: 3 measurements, 0 fainter-than limits
    Failed: 1 error, 0 warnings

    """
  expect run("", report) == CommandResult { exit_code: 1, stdout }
}

test "a report whose dates can't be checked fails" {
  report = "{header_text().replace("#DATE=JD", each("#", "#DATE=MJD"))}{good_row}\n"
  expect run("", report).exit_code == 1
}

test "--rows shows each row's magnitude or limit, and its method" {
  limit_row = "U GEM,2450702.2,<14.50,na,V,NO,STD,ENSEMBLE,10.1,110,11.090,na,na,X16382L,na"
  report = "{header_text()}{good_row}\n{limit_row}\n"
  stdout = """
    line 6: "SS CYG" was at magnitude 11.235, compared with a single star
    line 7: "U GEM" was fainter than 14.50, compared with an ensemble
    line 7: error: CMAG must be na in an ensemble row, not "10.1"
    2 rows: 1 measurement, 1 fainter-than limit
    Failed: 1 error, 0 warnings

    """
  expect run("--rows", report) == CommandResult { exit_code: 1, stdout }
}

test "a #DELIM line governs the rows below it, and every problem is counted" {
  limit_row = good_row.replace("11.235", "<14.5").replace(",", ";")
  report = "{header_text()}{good_row}\n\n#DELIM=;\n{good_row}\n{limit_row}\n#DELIM=\n{limit_row}\n"
  stdout = """
    line 7: warning: the line is blank; remove it, or begin it with #
    line 8: warning: #DELIM should be given once, before the first row
    line 9: error: expected 15 fields separated by ";", but found 1; does #DELIM match the rows?
    line 11: error: #DELIM must be the word comma or tab, or one visible ASCII character other than #, not ""
    line 11: warning: #DELIM should be given once, before the first row
    line 12: error: the row can't be checked without a valid #DELIM
    4 rows: 1 measurement, 1 fainter-than limit, 2 unreadable
    Failed: 3 errors, 3 warnings

    """
  expect run("", report) == CommandResult { exit_code: 1, stdout }
}

test "dates are compared with this computer's clock" {
  today = 2_440_587.5 + F64(Clock.now().seconds()) / 86_400.0
  (now, later) = (today.to_fixed(4), (today + 0.05).to_fixed(4))
  rows = [now, later].map(date => good_row.replace("2450702.1234", date))
  stdout = """
    line 7: warning: DATE "{later}" is in the future
    2 rows: 2 measurements, 0 fainter-than limits
    Passed: 0 errors, 1 warning

    """
  expect run("", header_text() + rows.join("\n")) == CommandResult { stdout }
}

test "--rows doesn't let a star's name control the terminal" {
  report = header_text() + good_row.replace("SS CYG", "\u{1b}[2J")
  expect run("--rows", report).stdout.starts_with("line 6: \"\u{fffd}[2J\" was at")
}

test "a warning doesn't let a name control the terminal" {
  row = good_row.replace("105,10.593", "105\u{1b}[2J,na")
  lost_row = good_row.replace("SS CYG", "#REF!\u{1b}[2J")
  stdout = """
    line 6: error: the line has a control character
    line 6: warning: CMAG gives no magnitude for comparison star "105\u{fffd}[2J"
    line 7: error: the line has a control character
    line 7: warning: the line looks like a row whose NAME is "#REF!\u{fffd}[2J", but its # makes it a comment
    1 row: 1 measurement, 0 fainter-than limits
    Failed: 2 errors, 2 warnings

    """
  expect run("", "{header_text()}{row}\n{lost_row}\n") == CommandResult { exit_code: 1, stdout }
}

test "a wrong command line gets no verdict" {
  arguments = each("--row", "a.txt b.txt")
  outcome = run(arguments, header_text() + good_row)
  expect outcome.exit_code == 2 and outcome.stdout == ""
}

test "a damaged report gets a verdict, and can't control the terminal" (damage: List<(u16, u8)>) {
  var report = concat([
    header_text(),
    good_row,
    "\n#DATE=EXCEL\n",
    good_row.replace("2450702.1234", "9/10/1997 2:57 PM"),
  ])
  for (position, byte) in damage { report[Int(position) % report.size] = byte }
  outcome = run("--rows", report)
  verdict = outcome.stdout.lines().last() else ""
  expect (verdict.cut(':').0, outcome.exit_code) is ("Passed", 0) | ("Failed", 1)
  expect not outcome.stdout.replace("\n", "").has_controls()
}
