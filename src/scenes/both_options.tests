// How --compare and --range differ in the rows that they take, and how they match names.
import server/scenarios { CommandResult }
import ../helpers { good_row, header_text, report_of, row_of }
import ../main { run }

with scenarios

test "only --range takes a row under an invalid #OBSCODE or #DATE" {
  lines: List<Text> = [
    row_of(mag: "9.0"),
    good_row,
    "#OBSCODE=?",
    row_of(mag: "11.5"),
    "#OBSCODE=tst01",
    "#DATE=MJD",
    row_of(mag: "<12.0"),
    "#DATE=JD",
    "#DELIM=;",
    good_row.replace(",", ";"),
    row_of(date: "2450702.2", mag: "11.1", stars: "105,10.593,110,11.096").replace(",", ";"),
  ]
  report = header_text().replace("#SOFTWARE", "# SOFTWARE") + lines.join("\n")
  stdout = """
    line 6: error: a #SOFTWARE= line is needed before the first row
    line 8: error: #OBSCODE must be an observer code of letters and digits, not "?"
    line 11: error: #DATE must be JD, HJD or EXCEL, not "MJD"
    line 14: warning: #DELIM should be given once, before the first row
    line 15: warning: the row repeats line 7
    series from line 7: "SS CYG" in "V", check star "110" against "105": 2 rows, median 0.503, scatter 0.006
    range of "SS CYG" in "V": 4 rows, brightest 11.100 on line 16, faintest 11.500 on line 9, span 0.400; also 1 limit, from <12.000 on line 12 to <12.000 on line 12
    6 rows: 5 measurements, 1 fainter-than limit
    Failed: 3 errors, 2 warnings

    """
  expect run("--compare --range", report) == CommandResult { exit_code: 1, stdout }
}

test "rows are matched by ASCII's case, but the variable is known in any case" {
  rows = [
    row_of(name: "α Ori", mag: "0.5"),
    row_of(name: "Α Ori", mag: "0.6"),
    row_of(name: "α ORI", mag: "0.50"),
    row_of(name: "α Ori", date: "2450702.2", mag: "0.7", stars: "105,10.593,Α ORI,11.090"),
  ]
  stdout = """
    line 6: warning: the line has characters outside ASCII, which may not survive submission
    line 7: warning: the line has characters outside ASCII, which may not survive submission
    line 8: warning: the line has characters outside ASCII, which may not survive submission
    line 9: warning: the line has characters outside ASCII, which may not survive submission
    line 9: warning: KNAME "Α ORI" is the variable star itself
    line 8: warning: the row repeats line 6
    range of "α Ori" in "V": 3 rows, brightest 0.500 on line 6, faintest 0.700 on line 9, span 0.200
    range of "Α Ori" in "V": 1 row, brightest 0.600 on line 7, faintest 0.600 on line 7, span 0.000
    4 rows: 4 measurements, 0 fainter-than limits
    Passed: 0 errors, 6 warnings

    """
  expect run("--compare --range", report_of(rows)) == CommandResult { stdout }
}
