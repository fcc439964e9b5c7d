// What's printed about a row's comparison star and check star.
import server/scenarios { CommandResult }
import ../helpers { report_of, row_of, rows_with_stars }
import ../main { run }

with scenarios

test "a near miss of ENSEMBLE is an error, but a misspelling is a star's name" {
  stars = [
    "ENSEMBLE 5,10.593,110,11.090",
    "my_ensemble,na,110,11.090",
    `"ENSEMBLE",na,110,11.090`,
    " ensemble ,na,110,11.090",
    "ENSAMBLE,10.593,110,11.090",
  ]
  stdout = """
    line 6: error: CNAME must be the word ENSEMBLE alone, not "ENSEMBLE 5"
    line 7: error: CNAME must be the word ENSEMBLE alone, not "my_ensemble"
    line 8: error: CNAME must be the word ENSEMBLE alone, not ""ENSEMBLE""
    5 rows: 5 measurements, 0 fainter-than limits
    Failed: 3 errors, 0 warnings

    """
  expect run("", report_of(rows_with_stars(stars))) == CommandResult { exit_code: 1, stdout }
}

test "a KNAME that contains ENSEMBLE names no check star, and gives no check value" {
  rows = rows_with_stars([
    "ENSEMBLE,na,ENSEMBLE 5,11.090",
    "105,10.593,my_ensemble,11.090",
    "105,10.593,my_ensemble,11.090",
    "ENSEMBLE,na,110,11.090",
  ])
  stdout = """
    line 6: error: KNAME must name a check star in an ensemble row, not "ENSEMBLE 5"
    line 7: warning: KNAME names no check star, so nothing confirms this magnitude
    line 8: warning: KNAME names no check star, so nothing confirms this magnitude
    4 rows: 4 measurements, 0 fainter-than limits
    Failed: 1 error, 2 warnings

    """
  expect run("--compare", report_of(rows)) == CommandResult { exit_code: 1, stdout }
}

test "the variable can't be its own comparison star, or its ensemble's check star" {
  stars = [
    "SS CYG,10.593,110,11.090",
    "ENSEMBLE,na,ss cyg,11.090",
    "SS CYG B,10.593,110,11.090",
    "Ss Cyg,na,110,11.090",
  ]
  stdout = """
    line 6: error: CNAME "SS CYG" is the variable star itself
    line 7: error: KNAME "ss cyg" is the variable star itself
    line 9: error: CNAME "Ss Cyg" is the variable star itself
    4 rows: 4 measurements, 0 fainter-than limits
    Failed: 3 errors, 0 warnings

    """
  expect run("", report_of(rows_with_stars(stars))) == CommandResult { exit_code: 1, stdout }
}

test "the variable as a single-star row's check star is a warning" {
  stars = "105,10.593,SS CYG,11.090"
  report = report_of([row_of(stars: stars), row_of(name: "U GEM", stars: stars)])
  stdout = """
    line 6: warning: KNAME "SS CYG" is the variable star itself
    2 rows: 2 measurements, 0 fainter-than limits
    Passed: 0 errors, 1 warning

    """
  expect run("", report) == CommandResult { stdout }
}

test "a stand-in for a failed measurement in CMAG or KMAG is a warning" {
  stars = [
    "ENSEMBLE,na,110,99.999",
    "105,-99,111,11.090",
    "106,-50.0,112,50.0",
    "107,10.593,113,50.001",
    "ENSEMBLE,99.999,114,11.090",
  ]
  stdout = """
    line 6: warning: KMAG "99.999" looks like a stand-in for a failed measurement
    line 7: warning: CMAG "-99" looks like a stand-in for a failed measurement
    line 9: warning: KMAG "50.001" looks like a stand-in for a failed measurement
    line 10: error: CMAG must be na in an ensemble row, not "99.999"
    5 rows: 5 measurements, 0 fainter-than limits
    Failed: 1 error, 3 warnings

    """
  expect run("", report_of(rows_with_stars(stars))) == CommandResult { exit_code: 1, stdout }
}
