// What --compare prints.
import server/scenarios { CommandResult }
import ../helpers { at_own_times, damaged, good_row, report_of, row_of, row_with, rows_with_stars }
import ../main { run }

with scenarios

// An ensemble row for each KMAG. Every call gives its rows the same times.
fn ensemble_frames(filter: Str, check_magnitudes: [Str]) -> List<Text> {
  at_own_times(
    check_magnitudes.map(text => row_of(filter: filter, stars: "ENSEMBLE,na,110,{text}"))
  )
}

test "--compare lists a repeat after the other problems, and counts it" {
  row = row_of(stars: "105,10.593,110,na")
  stdout = """
    line 6: warning: KMAG gives no magnitude for check star "110"
    line 7: warning: KMAG gives no magnitude for check star "110"
    line 8: warning: the line is blank; remove it, or begin it with #
    line 7: warning: the row repeats line 6
    2 rows: 2 measurements, 0 fainter-than limits
    Passed: 0 errors, 4 warnings

    """
  expect run("--compare", report_of([row, row, ""])) == CommandResult { stdout }
}

test "--compare finds a pasted row and a check star that jumped" {
  frames = at_own_times([
    row_of(stars: "105,-8.200,110,-7.700"),
    row_of(stars: "105,-7.900,110,-7.404"),
    row_of(stars: "105,-8.150,110,-6.350"),
    row_of(mag: "<14.5", stars: "105,-6.500,110,-5.994"),
    row_of(stars: "105,-8.100,110,-7.598"),
  ])
  rows = frames + [frames[2]]
  stdout = """
    line 8: warning: the check star is 1.298 fainter than usual in the series from line 6
    line 11: warning: the row repeats line 8
    series from line 6: "SS CYG" in "V", check star "110" against "105": 5 rows, median 0.502, scatter 0.004
    6 rows: 5 measurements, 1 fainter-than limit
    Passed: 0 errors, 2 warnings

    """
  expect run("--compare", report_of(rows)) == CommandResult { stdout }
  expect run("", report_of(rows)) == CommandResult {
    stdout: "6 rows: 5 measurements, 1 fainter-than limit\nPassed: 0 errors, 0 warnings\n",
  }
}

test "--compare matches observations however they're written" {
  rows: List<Text> = [
    row_of(date: "2460702.1200", mag: "14.5", stars: "ENSEMBLE,na,110,11.090"),
    row_of("ss cyg", "2460702.12", "14.50", filter: "v", stars: "ENSEMBLE,na,110,11.090"),
    row_of(date: "2460702.1200", mag: "<14.5", stars: "ENSEMBLE,na,110,11.094"),
    row_of(date: "2460702.1200", mag: "< 14.50", stars: "ENSEMBLE,na,110,11.094"),
    row_of(date: "2460702.1200", mag: "14.5", filter: "B", stars: "ENSEMBLE,na,110,11.700"),
    "#OBSCODE=TST02",
    row_of(date: "2460702.1200", mag: "14.5", stars: "ENSEMBLE,na,110,11.090"),
    "#OBSCODE=tst01",
    "#DATE=HJD",
    row_of(date: "2460702.1200", mag: "14.5", stars: "ENSEMBLE,na,110,11.092"),
    "#DATE=EXCEL",
    row_of(date: "1/26/2025 2:52 PM", mag: "14.5", stars: "ENSEMBLE,na,110,11.091"),
    row_of(date: "01/26/2025 14:52:00", mag: "14.5", stars: "ENSEMBLE,na,110,11.091"),
  ]
  stdout = """
    line 7: warning: the row repeats line 6
    line 8: warning: MAG "<14.5" conflicts with "14.5" on line 6
    line 9: warning: the row repeats line 8
    line 18: warning: the row repeats line 17
    series from line 6: "SS CYG" in "V", check star "110" against an ensemble: 4 rows, median 11.092, scatter 0.002
    9 rows: 7 measurements, 2 fainter-than limits
    Passed: 0 errors, 4 warnings

    """
  expect run("--compare", report_of(rows)) == CommandResult { stdout }
}

test "--compare keeps each method and pair of stars apart" {
  rows = rows_with_stars([
    "105,10.593,110,11.090",
    "ENSEMBLE,na,110,11.090",
    "120,12.010,110,11.090",
    "105,10.593,110,11.094",
    "ensemble,na,110,11.085",
    "120,12.000,110,11.090",
    "ENSEMBLE,na,110,10.700",
    "105,10.593,110,11.088",
    "105,10.593,131,13.100",
  ])
  stdout = """
    line 12: warning: the check star is 0.385 brighter than usual in the series from line 7
    series from line 6: "SS CYG" in "V", check star "110" against "105": 3 rows, median 0.497, scatter 0.002
    series from line 7: "SS CYG" in "V", check star "110" against an ensemble: 3 rows, median 11.085, scatter 0.005
    series from line 8: "SS CYG" in "V", check star "110" against "120": 2 rows, median -0.910, scatter 0.010
    9 rows: 9 measurements, 0 fainter-than limits
    Passed: 0 errors, 1 warning

    """
  expect run("--compare", report_of(rows)) == CommandResult { stdout }
}

test "--compare rounds first, and is exact at its thresholds" {
  near_zero = ["105,-7.0005,110,-7.001", "105,-7.000,110,-7.0004"]
  rows = ensemble_frames("V", [
    "11.000", "11.000", "11.000", "11.000", "11.1004", "11.1005", "10.900",
  ])
    + ensemble_frames("B", ["12.000", "12.040", "11.960", "12.000", "12.200", "11.799", "12.010"])
    + at_own_times(near_zero.map(stars => row_of(filter: "R", stars: stars)))
  stdout = """
    line 11: warning: the check star is 0.101 fainter than usual in the series from line 6
    line 18: warning: the check star is 0.201 brighter than usual in the series from line 13
    series from line 6: "SS CYG" in "V", check star "110" against an ensemble: 7 rows, median 11.000, scatter 0.000
    series from line 13: "SS CYG" in "B", check star "110" against an ensemble: 7 rows, median 12.000, scatter 0.040
    series from line 20: "SS CYG" in "R", check star "110" against "105": 2 rows, median 0.000, scatter 0.000
    16 rows: 16 measurements, 0 fainter-than limits
    Passed: 0 errors, 2 warnings

    """
  expect run("--compare", report_of(rows)) == CommandResult { stdout }
}

test "--compare lists its warnings by line, and then the series" {
  blue = ensemble_frames("B", ["14.000", "12.000", "12.150", "11.850", "12.000", "12.050"])
  conflicting = row_with(:check_magnitude, "10.000", row_with(:magnitude, "11.9", blue[1]))
  rows = ensemble_frames("V", ["11.000", "11.000", "12.000", "12.000"])
    + (blue[..4] + [conflicting] + blue[4..])
    + ensemble_frames("R", ["11.000", "11.100"])
  stdout = """
    line 6: warning: the check star scatters by 1.000 in the series from line 6
    line 10: warning: the check star is 2.000 fainter than usual in the series from line 10
    line 10: warning: the check star scatters by 0.150 in the series from line 10
    line 14: warning: MAG "11.9" conflicts with "11.235" on line 11
    line 14: warning: the check star is 2.000 brighter than usual in the series from line 10
    series from line 6: "SS CYG" in "V", check star "110" against an ensemble: 4 rows, median 12.000, scatter 1.000
    series from line 10: "SS CYG" in "B", check star "110" against an ensemble: 7 rows, median 12.000, scatter 0.150
    series from line 17: "SS CYG" in "R", check star "110" against an ensemble: 2 rows, median 11.100, scatter 0.100
    13 rows: 13 measurements, 0 fainter-than limits
    Passed: 0 errors, 5 warnings

    """
  expect run("--compare", report_of(rows)) == CommandResult { stdout }
}

test "--compare leaves out errors and rows without a check value" {
  frames = rows_with_stars([
    "105,10.593,110,11.090",
    "105,10.593,110,99.999",
    "105,na,110,11.090",
    "105,10.593,105,10.593",
    "105,10.593,105,10.593",
    "105,10.593,110,11.096",
  ])
  bad_frame = at_own_times([row_of(trans: "MAYBE", stars: "105,10.593,110,15.000")])
  rows = bad_frame + frames + [frames[2], "#DATE=MJD", frames[5]]
  stdout = """
    line 6: error: TRANS must be YES or NO, not "MAYBE"
    line 8: warning: KMAG "99.999" looks like a stand-in for a failed measurement
    line 9: warning: CMAG gives no magnitude for comparison star "105"
    line 10: warning: KNAME and CNAME are both "105", but the check star must be a separate star
    line 11: warning: KNAME and CNAME are both "105", but the check star must be a separate star
    line 13: warning: CMAG gives no magnitude for comparison star "105"
    line 14: error: #DATE must be JD, HJD or EXCEL, not "MJD"
    line 13: warning: the row repeats line 9
    series from line 7: "SS CYG" in "V", check star "110" against "105": 2 rows, median 0.503, scatter 0.006
    9 rows: 9 measurements, 0 fainter-than limits
    Failed: 2 errors, 6 warnings

    """
  expect run("--compare", report_of(rows)) == CommandResult { exit_code: 1, stdout }
}

test "--compare works with --rows" {
  frames = at_own_times([
    row_of(name: "U GEM", mag: "<14.5", stars: "ENSEMBLE,na,120,12.012"),
    row_of(name: "U GEM", mag: "14.31", stars: "ENSEMBLE,na,120,12.020"),
  ])
  rows = frames + [frames[0]]
  stdout = """
    line 6: "U GEM" was fainter than 14.5, compared with an ensemble
    line 7: "U GEM" was at magnitude 14.31, compared with an ensemble
    line 8: "U GEM" was fainter than 14.5, compared with an ensemble
    line 8: warning: the row repeats line 6
    series from line 6: "U GEM" in "V", check star "120" against an ensemble: 2 rows, median 12.020, scatter 0.008
    3 rows: 1 measurement, 2 fainter-than limits
    Passed: 0 errors, 1 warning

    """
  expect run("--rows --compare", report_of(rows)) == CommandResult { stdout }
}

test "--compare never changes a damaged report's verdict or problems" (damage: List<(u16, u8)>) {
  excel_row = row_of(date: "9/10/1997 2:57 PM")
  report = damaged(report_of([good_row, good_row, good_row, "#DATE=EXCEL"]) + excel_row, damage)
  (plain, compared) = (run("", report), run("--compare", report))
  (before, after) = (plain.stdout.lines(), compared.stdout.lines())
  expect compared.exit_code == plain.exit_code
  expect after[..before.size - 2] == before[..before.size - 2]
  expect after[after.size - 2] == before[before.size - 2]
  expect after[after.size - 1].cut(',').0 == before[before.size - 1].cut(',').0
  expect not compared.stdout.replace("\n", "").has_controls()
}
