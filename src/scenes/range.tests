// What --range prints.
import server/scenarios { CommandResult }
import ../helpers { at_own_times, damaged, good_row, header_text, report_of, row_of }
import ../main { run }

with scenarios

// A row of one star for each MAG, each at a time of its own.
fn rows_with_mags(mags: [Str], name: Str = "SS CYG", filter: Str = "V") -> List<Text> {
  at_own_times(mags.map(mag => row_of(name: name, mag: mag, filter: filter)))
}

test "--range shows a mistyped MAG" {
  rows = rows_with_mags(["11.2", "11.48", "1.235", "11.301"])
  stdout = """
    range of "SS CYG" in "V": 4 rows, brightest 1.235 on line 8, faintest 11.480 on line 7, span 10.245
    4 rows: 4 measurements, 0 fainter-than limits
    Passed: 0 errors, 0 warnings

    """
  expect run("--range", report_of(rows)) == CommandResult { stdout }
}

test "--range groups rows by star and filter alone" {
  frames = at_own_times([
    row_of(name: "U Gem", mag: "14.1"),
    row_of(name: "SS CYG", mag: "11.2"),
    row_of(name: "SS CYG", mag: "11.9", filter: "B"),
    row_of(name: "U GEM", mag: "9.35", filter: "v", stars: "ENSEMBLE,na,110,11.090"),
    row_of(name: "ss cyg", mag: "0.7", mtype: "DIF"),
  ])
  rows = frames[..3] + ["#OBSCODE=TST02"] + frames[3..]
  stdout = """
    range of "U Gem" in "V": 2 rows, brightest 9.350 on line 10, faintest 14.100 on line 6, span 4.750
    range of "SS CYG" in "V": 2 rows, brightest 0.700 on line 11, faintest 11.200 on line 7, span 10.500
    range of "SS CYG" in "B": 1 row, brightest 11.900 on line 8, faintest 11.900 on line 8, span 0.000
    5 rows: 5 measurements, 0 fainter-than limits
    Passed: 0 errors, 0 warnings

    """
  expect run("--range", report_of(rows)) == CommandResult { stdout }
}

test "--range rounds first, and names the first of equal rows" {
  rows = rows_with_mags(["11.2004", "11.1995", "11.2345", "11.2354"])
    + rows_with_mags(["-0.0004", "-1.0005"], name: "ALF ORI", filter: "R")
  stdout = """
    range of "SS CYG" in "V": 4 rows, brightest 11.200 on line 6, faintest 11.235 on line 8, span 0.035
    range of "ALF ORI" in "R": 2 rows, brightest -1.001 on line 11, faintest 0.000 on line 10, span 1.001
    6 rows: 6 measurements, 0 fainter-than limits
    Passed: 0 errors, 0 warnings

    """
  expect run("--range", report_of(rows)) == CommandResult { stdout }
}

test "--range leaves out errors and unlikely MAGs" {
  rows = at_own_times([
    row_of(name: "ss cyg", mag: "8.1", trans: "Y"),
    row_of(name: "U GEM", mag: "99.999"),
    row_of(mag: "25.0"),
    row_of(mag: "25.0004"),
    row_of(mag: "-5.0", stars: "105,10.593,na,na"),
    row_of(mag: "-5.001"),
  ])
  stdout = """
    line 6: error: TRANS must be YES or NO, not "Y"
    line 7: warning: MAG "99.999" is outside the likely range of -5 to 25
    line 9: warning: MAG "25.0004" is outside the likely range of -5 to 25
    line 10: warning: KNAME names no check star, so nothing confirms this magnitude
    line 11: warning: MAG "-5.001" is outside the likely range of -5 to 25
    range of "SS CYG" in "V": 2 rows, brightest -5.000 on line 10, faintest 25.000 on line 8, span 30.000
    6 rows: 6 measurements, 0 fainter-than limits
    Failed: 1 error, 4 warnings

    """
  expect run("--range", report_of(rows)) == CommandResult { exit_code: 1, stdout }
}

test "--range comes after the series, and counts a repeat" {
  rows = [
    row_of(date: "2460702.10", mag: "11.2"),
    row_of(date: "2460702.11", mag: "11.35", stars: "105,10.593,110,11.094"),
    row_of(date: "2460702.10", mag: "11.20"),
  ]
  stdout = """
    line 6: "SS CYG" was at magnitude 11.2, compared with a single star
    line 7: "SS CYG" was at magnitude 11.35, compared with a single star
    line 8: "SS CYG" was at magnitude 11.20, compared with a single star
    line 8: warning: the row repeats line 6
    series from line 6: "SS CYG" in "V", check star "110" against "105": 2 rows, median 0.501, scatter 0.004
    range of "SS CYG" in "V": 3 rows, brightest 11.200 on line 6, faintest 11.350 on line 7, span 0.150
    3 rows: 3 measurements, 0 fainter-than limits
    Passed: 0 errors, 1 warning

    """
  expect run("--rows --range --compare", report_of(rows)) == CommandResult { stdout }
}

test "--range prints no line without a row" {
  stdout = """
    end of report: error: the report has no rows
    0 rows: 0 measurements, 0 fainter-than limits
    Failed: 1 error, 0 warnings

    """
  expect run("--range", header_text()) == CommandResult { exit_code: 1, stdout }
}

test "--range counts a limit, and never shows it as a measurement" {
  rows = ["11.2", "<12.0", "< 14.5"].map(mag => row_of(mag: mag))
  stdout = """
    range of "SS CYG" in "V": 1 row, brightest 11.200 on line 6, faintest 11.200 on line 6, span 0.000; also 2 limits, from <12.000 on line 7 to <14.500 on line 8
    3 rows: 1 measurement, 2 fainter-than limits
    Passed: 0 errors, 0 warnings

    """
  expect run("--range", report_of(rows)) == CommandResult { stdout }
}

test "--range doesn't let a limit hide a mistyped MAG" {
  rows = rows_with_mags(["14.1", "<13.0", "13.235", "14.3"], name: "U GEM")
    + rows_with_mags(["<14.5", "<13.5"], name: "Z CAM")
  stdout = """
    range of "U GEM" in "V": 3 rows, brightest 13.235 on line 8, faintest 14.300 on line 9, span 1.065; also 1 limit, from <13.000 on line 7 to <13.000 on line 7
    range of "Z CAM" in "V": no measurements; 2 limits, from <13.500 on line 11 to <14.500 on line 10
    6 rows: 3 measurements, 3 fainter-than limits
    Passed: 0 errors, 0 warnings

    """
  expect run("--range", report_of(rows)) == CommandResult { stdout }
}

test "--range counts, rounds and orders limits as it does measurements" {
  rows = at_own_times([
    row_of(name: "u Gem", mag: "<14.5"),
    row_of(name: "SS CYG", mag: "11.2"),
    row_of(name: "U GEM", mag: "14.5"),
    row_of(name: "U GEM", mag: "<14.4995"),
    row_of(name: "U GEM", mag: "<99.9"),
    row_of(name: "SS CYG", mag: "14.235"),
    row_of(name: "SS CYG", mag: "< 14.5"),
    row_of(name: "Z CAM", mag: "<13.0"),
  ])
  stdout = """
    line 10: warning: MAG "<99.9" is outside the likely range of -5 to 25
    range of "u Gem" in "V": 1 row, brightest 14.500 on line 8, faintest 14.500 on line 8, span 0.000; also 2 limits, from <14.500 on line 6 to <14.500 on line 6
    range of "SS CYG" in "V": 2 rows, brightest 11.200 on line 7, faintest 14.235 on line 11, span 3.035; also 1 limit, from <14.500 on line 12 to <14.500 on line 12
    range of "Z CAM" in "V": no measurements; 1 limit, from <13.000 on line 13 to <13.000 on line 13
    8 rows: 3 measurements, 5 fainter-than limits
    Passed: 0 errors, 1 warning

    """
  expect run("--range", report_of(rows)) == CommandResult { stdout }
}

test "--range only adds its own lines to a damaged report's" (damage: List<(u16, u8)>) {
  report = damaged(report_of([good_row, good_row, good_row]) + row_of(mag: "<14.5"), damage)
  plain = run("--rows --compare", report)
  ranged = run("--rows --compare --range", report)
  others = ranged.stdout.lines().filter(line => not line.starts_with("range of "))
  expect CommandResult { ..ranged, stdout: others.join("\n") + "\n" } == plain
  expect not ranged.stdout.replace("\n", "").has_controls()
}
