// What --rows prints.
import server/scenarios { CommandResult }
import ../helpers { good_row, report_of, row_of }
import ../main { run }

with scenarios

test "--rows shows each row's magnitude or limit, and its method" {
  limit_row = row_of(name: "U GEM", mag: "<14.50", stars: "ENSEMBLE,10.1,110,11.090")
  report = report_of([good_row, limit_row])
  stdout = """
    line 6: "SS CYG" was at magnitude 11.235, compared with a single star
    line 7: "U GEM" was fainter than 14.50, compared with an ensemble
    line 7: error: CMAG must be na in an ensemble row, not "10.1"
    2 rows: 1 measurement, 1 fainter-than limit
    Failed: 1 error, 0 warnings

    """
  expect run("--rows", report) == CommandResult { exit_code: 1, stdout }
}

test "--rows doesn't let a star's name control the terminal" {
  report = report_of([row_of(name: "\u{1b}[2J")])
  expect run("--rows", report).stdout.starts_with("line 6: \"\u{fffd}[2J\" was at")
}
