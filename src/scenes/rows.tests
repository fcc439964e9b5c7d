// What --rows prints.
import server/scenarios { CommandResult }
import ../helpers { good_row, report_of, row_of }
import ../main { run }

with scenarios

test "--rows shows each row's magnitude or limit, and its method" {
  limit_row = row_of(name: "U GEM", mag: "<14.50", stars: "ENSEMBLE,10.1,110,11.090")
  report = report_of([good_row, limit_row])
  stdout = """
    line 6: "SS CYG" was at magnitude 11.235, compared with a single star
    line 7: "U GEM" was fainter than 14.50, compared with an ensemble
    line 7: error: CMAG must be na in an ensemble row, not "10.1"
    2 rows: 1 measurement, 1 fainter-than limit
    Failed: 1 error, 0 warnings

    """
  expect run("--rows", report) == CommandResult { exit_code: 1, stdout }
}

test "--rows doesn't let a star's name control the terminal" {
  report = report_of([row_of(name: "\u{1b}[2J")])
  expect run("--rows", report).stdout.starts_with("line 6: \"\u{fffd}[2J\" was at")
}

test "--rows reads a spreadsheet's export, with a header that's padded with tabs" {
  header = ["#type=Extended", "#OBSCODE=TST01", "#SOFTWARE=x", "#DELIM=tab", "#DATE=EXCEL"]
  rows = [
    row_of(date: "1/26/2025 2:52 PM", notes: "NOTES"),
    row_of("U GEM", "1/26/2025 15:10:07", "< 14.50", stars: "ENSEMBLE,na,110,11.090"),
  ]
  lines = header.map(line => "{line}\t\t") + rows.map(row => row.replace(",", "\t"))
  report = "\u{feff}{lines.join("\r\n")}\r\n".replace("NOTES", "moon, haze")
  stdout = """
    line 6: "SS CYG" was at magnitude 11.235, compared with a single star
    line 7: "U GEM" was fainter than 14.50, compared with an ensemble
    2 rows: 1 measurement, 1 fainter-than limit
    Passed: 0 errors, 0 warnings

    """
  expect run("--rows night.txt", files: [("night.txt", report)]) == CommandResult { stdout }
}
