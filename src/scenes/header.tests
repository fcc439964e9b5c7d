// What's printed about the header, and how its delimiter splits the rows.
import server/scenarios { CommandResult }
import ../helpers { good_row, header_text, report_of, row_of }
import ../main { run }

with scenarios

test "a missing delimiter is reported at the first row, and never guessed" {
  report = "{header_text().replace("#DELIM=,\n", "")}{good_row}\n{good_row}\n"
  stdout = """
    line 5: error: a #DELIM= line is needed before the first row
    line 5: error: the row can't be checked without a valid #DELIM
    line 6: error: the row can't be checked without a valid #DELIM
    2 rows: 0 measurements, 0 fainter-than limits, 2 unreadable
    Failed: 3 errors, 0 warnings

    """
  expect run("", report) == CommandResult { exit_code: 1, stdout }
}

test "a row with another delimiter than the declared one is an error" {
  report = "{header_text("tab")}{good_row}\n{good_row.replace(",", "\t")}\n"
  stdout = """
    line 6: error: expected 15 fields separated by tabs, but found 1; does #DELIM match the rows?
    2 rows: 1 measurement, 0 fainter-than limits, 1 unreadable
    Failed: 1 error, 0 warnings

    """
  expect run("", report) == CommandResult { exit_code: 1, stdout }
}

test "a delimiter that would take a limit apart is refused" {
  (declared, row) = each(
    ("<", "SS CYG<<14.5<na<V<NO<STD<105<10.593<110<11.090<1.561<na<X16382L<na"),
    (".", "SS CYG.2460702.<14.5.V.NO.STD.105.10.110.11.1.na.X16382L.na"),
  )
  stdout = """
    line 4: error: #DELIM can't be "{declared}", since magnitudes are written with it
    line 6: error: the row can't be checked without a valid #DELIM
    1 row: 0 measurements, 0 fainter-than limits, 1 unreadable
    Failed: 2 errors, 0 warnings

    """
  expect run(each("", "--rows"), "{header_text(declared)}{row}\n")
    == CommandResult { exit_code: 1, stdout }
}

test "a #DELIM line governs the rows below it, and every problem is counted" {
  limit_row = row_of(mag: "<14.5").replace(",", ";")
  report = "{header_text()}{good_row}\n\n#DELIM=;\n{good_row}\n{limit_row}\n#DELIM=\n{limit_row}\n"
  stdout = """
    line 7: warning: the line is blank; remove it, or begin it with #
    line 8: warning: #DELIM should be given once, before the first row
    line 9: error: expected 15 fields separated by ";", but found 1; does #DELIM match the rows?
    line 11: error: #DELIM must be the word comma or tab, or one visible ASCII character other than #, not ""
    line 11: warning: #DELIM should be given once, before the first row
    line 12: error: the row can't be checked without a valid #DELIM
    4 rows: 1 measurement, 1 fainter-than limit, 2 unreadable
    Failed: 3 errors, 3 warnings

    """
  expect run("", report) == CommandResult { exit_code: 1, stdout }
}

test "an unknown parameter is pointed out, even with a digit, _ or - in its name" {
  rows = """
    {good_row}
    #OBS_CODE=TST02
    #OBS-TYPE=DSLR
    #obscode2 = A
    #2+2=4
    #air mass=1.5
    #-----=-----
    # DATE_FORMAT=HJD
    """
  stdout = """
    line 7: warning: "OBS_CODE" isn't a known parameter, so the line is taken as a comment
    line 8: warning: "OBS-TYPE" isn't a known parameter, so the line is taken as a comment
    line 9: warning: "obscode2" isn't a known parameter, so the line is taken as a comment
    1 row: 1 measurement, 0 fainter-than limits
    Passed: 0 errors, 3 warnings

    """
  expect run("", header_text() + rows) == CommandResult { stdout }
}

test "a report with no rows fails" {
  report = each("", header_text())
  outcome = run("", report)
  expect outcome.exit_code == 1
  expect outcome.stdout.contains("end of report: error: the report has no rows\n")
}

test "all that an empty report lacks is listed at its end" {
  expect run("", "").stdout.count("end of report: error: ") == 6
}

test "a row that can't be split, or whose MAG can't be read, is counted as unreadable" {
  rows: List<Text> = [
    good_row.trim_suffix(",na"),
    row_of(notes: `"moon, haze"`),
    "",
    "#DELIM=;",
    good_row,
    row_of(mag: ">14.5").replace(",", ";"),
  ]
  stdout = """
    line 6: error: expected 15 fields separated by ",", but found 14; write na for a value that's missing
    line 7: error: expected 15 fields separated by ",", but found 16; the delimiter can't end the row or be inside a field, even in quotes
    line 8: warning: the line is blank; remove it, or begin it with #
    line 9: warning: #DELIM should be given once, before the first row
    line 10: error: expected 15 fields separated by ";", but found 1; does #DELIM match the rows?
    line 11: error: MAG must be a number such as 11.2, or a limit such as <14.5, not ">14.5"
    4 rows: 0 measurements, 0 fainter-than limits, 4 unreadable
    Failed: 4 errors, 2 warnings

    """
  expect run("-", report_of(rows)) == CommandResult { exit_code: 1, stdout }
}

test "a header that's padded with commas is an error, except in #SOFTWARE" {
  expect run("", header_text().replace("Test 1.0", ",,,,") + good_row).exit_code == 0
  expect run("", header_text().replace("JD", "JD,,,,") + good_row).exit_code == 1
}
