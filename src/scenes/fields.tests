// What's printed about a row's date, its magnitude and its other fields.
import server/scenarios { CommandResult }
import ../helpers { good_row, header_text, report_of, row_of, row_with }
import ../main { run }

with scenarios

test "a limit passes, and isn't counted as a measurement" {
  report = report_of([row_with(:uncertainty, "na", row_of(mag: "<14.5"))])
  stdout = "1 row: 0 measurements, 1 fainter-than limit\nPassed: 0 errors, 0 warnings\n"
  expect run("", report) == CommandResult { stdout }
}

test "a #DATE line governs the rows below it" {
  excel_row = row_of(date: "9/10/1997 2:57:42 PM")
  report = report_of([good_row, "#DATE=EXCEL", excel_row, "#DATE=JD", excel_row])
  stdout = """
    line 10: error: DATE must be a Julian date such as 2454101.7563, not "9/10/1997 2:57:42 PM"
    3 rows: 3 measurements, 0 fainter-than limits
    Failed: 1 error, 0 warnings

    """
  expect run("", report) == CommandResult { exit_code: 1, stdout }
}

test "a report whose dates can't be checked fails" {
  report = "{header_text().replace("#DATE=JD", each("#", "#DATE=MJD"))}{good_row}\n"
  expect run("", report).exit_code == 1
}

test "dates are compared with this computer's clock" {
  today = 2_440_587.5 + F64(Clock.now().seconds()) / 86_400.0
  (now, later) = (today.to_fixed(4), (today + 0.05).to_fixed(4))
  rows = [now, later].map(date => row_of(date: date))
  stdout = """
    line 7: warning: DATE "{later}" is in the future
    2 rows: 2 measurements, 0 fainter-than limits
    Passed: 0 errors, 1 warning

    """
  expect run("", report_of(rows)) == CommandResult { stdout }
}

test "an unlikely date is a warning, and an impossible one an error" {
  julian = ["60702.1234", "2460702", "2460702.0000", "2415020.4", "9460702.1"]
  excel = ["2/29/2025 1:00", "2/29/2024 1:00"]
  rows =
    julian.map(date => row_of(date: date)) + ["#DATE=EXCEL"] + excel.map(date => row_of(date: date))
  stdout = """
    line 6: error: DATE must be a Julian date such as 2454101.7563, not "60702.1234"
    line 7: warning: DATE "2460702" has no fraction of a day
    line 9: warning: DATE "2415020.4" is before 1900
    line 10: warning: DATE "9460702.1" is in the future
    line 12: error: DATE must be a month, day, year and time such as 12/31/2007 11:59:59 PM, not "2/29/2025 1:00"
    7 rows: 7 measurements, 0 fainter-than limits
    Failed: 2 errors, 3 warnings

    """
  expect run("", report_of(rows)) == CommandResult { exit_code: 1, stdout }
}

test "a row's many problems come in a fixed order, after its reading" {
  report = """
    #TYPE=EXTENDED
    #OBSCODE=TST01
    #OBSTYPE=eye
    #DELIM=,
    #DATE=JD
    SS CYG,2460702,<14,0,O,NO,DIF,ENSEMBLE,,110,na,0.9,123456,X1é,na
    """
  stdout = """
    line 3: error: #OBSTYPE must be CCD, DSLR or PEP, not "eye"
    line 6: "SS CYG" was fainter than 14, compared with an ensemble
    line 6: warning: the line has characters outside ASCII, which may not survive submission
    line 6: error: a #SOFTWARE= line is needed before the first row
    line 6: warning: DATE "2460702" has no fraction of a day
    line 6: warning: MAG "<14" should have a decimal point
    line 6: error: KMAG must give the check star's magnitude in an ensemble row
    line 6: warning: MTYPE DIF is relative to one comparison star, but CNAME is ENSEMBLE
    line 6: warning: MERR is zero; write na if the uncertainty isn't known
    line 6: warning: FILT is O for another filter, so NOTES should describe it
    line 6: warning: CMAG is empty; the format writes na for no value
    line 6: warning: AMASS "0.9" is outside the likely range of 1 to 40
    line 6: warning: GROUP "123456" is longer than 5 characters
    1 row: 0 measurements, 1 fainter-than limit
    Failed: 3 errors, 9 warnings

    """
  expect run("--rows", report) == CommandResult { exit_code: 1, stdout }
}

test "each field that names nothing, or has a wrong value, is pointed out" {
  rows = [
    row_with(:chart, "N.A.", row_of(name: "nan", filter: "--")),
    row_of(stars: "#REF!,10.593,110,na"),
    row_of(stars: `"SS CYG",10.593,110,11.090`),
    row_of(stars: "c1,10.593,C1,<11.0"),
    row_with(:uncertainty, "-0.1", row_of(filter: "Green", mtype: "ABS")),
  ]
  stdout = """
    line 6: error: NAME must identify the variable star
    line 6: error: FILT must name a filter, such as V, or CV for unfiltered
    line 6: warning: CHART should identify the sequence
    line 7: error: CNAME must name the comparison star or say ENSEMBLE, not "#REF!"
    line 7: warning: KMAG gives no magnitude for check star "110"
    line 9: warning: KNAME and CNAME are both "C1", but the check star must be a separate star
    line 9: error: KMAG must be a number, not "<11.0"
    line 10: error: MERR "-0.1" is negative
    line 10: warning: FILT "Green" isn't a filter code that this checker knows
    line 10: warning: MTYPE ABS is an old name for STD
    5 rows: 5 measurements, 0 fainter-than limits
    Failed: 5 errors, 5 warnings

    """
  expect run("", report_of(rows)) == CommandResult { exit_code: 1, stdout }
}
