// What's printed about a row's date, its magnitude and its other fields.
import server/scenarios { CommandResult }
import ../helpers { good_row, header_text, report_of, row_of, row_with }
import ../main { run }

with scenarios

test "a limit passes, and isn't counted as a measurement" {
  report = report_of([row_with(:uncertainty, "na", row_of(mag: "<14.5"))])
  stdout = "1 row: 0 measurements, 1 fainter-than limit\nPassed: 0 errors, 0 warnings\n"
  expect run("", report) == CommandResult { stdout }
}

test "a #DATE line governs the rows below it" {
  excel_row = row_of(date: "9/10/1997 2:57:42 PM")
  report = report_of([good_row, "#DATE=EXCEL", excel_row, "#DATE=JD", excel_row])
  stdout = """
    line 10: error: DATE must be a Julian date such as 2454101.7563, not "9/10/1997 2:57:42 PM"
    3 rows: 3 measurements, 0 fainter-than limits
    Failed: 1 error, 0 warnings

    """
  expect run("", report) == CommandResult { exit_code: 1, stdout }
}

test "a report whose dates can't be checked fails" {
  report = "{header_text().replace("#DATE=JD", each("#", "#DATE=MJD"))}{good_row}\n"
  expect run("", report).exit_code == 1
}

test "dates are compared with this computer's clock" {
  today = 2_440_587.5 + F64(Clock.now().seconds()) / 86_400.0
  (now, later) = (today.to_fixed(4), (today + 0.05).to_fixed(4))
  rows = [now, later].map(date => row_of(date: date))
  stdout = """
    line 7: warning: DATE "{later}" is in the future
    2 rows: 2 measurements, 0 fainter-than limits
    Passed: 0 errors, 1 warning

    """
  expect run("", report_of(rows)) == CommandResult { stdout }
}
