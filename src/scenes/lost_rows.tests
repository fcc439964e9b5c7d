// What's printed about a row that's lost in a # line.
import server/scenarios { CommandResult }
import ../helpers { good_row, header_text, report_of, row_of }
import ../main { run }

with scenarios

fn first_fields(count: Size, row: Str) -> Text {
  row.split(',').list().first_items(count).join(",")
}

test "a first row that has become a comment is pointed out" {
  report = report_of([row_of(name: "#N/A"), good_row])
  stdout = """
    line 6: warning: the line looks like a row whose NAME is "#N/A", but its # makes it a comment
    1 row: 1 measurement, 0 fainter-than limits
    Passed: 0 errors, 1 warning

    """
  expect run("", report) == CommandResult { stdout }
}

test "a row that has become a comment is pointed out, even without 15 fields" {
  rows: List<Text> = [
    good_row,
    row_of(name: "#N/A", notes: `"moon, haze"`),
    first_fields(14, row_of(name: "#REF!")),
    row_of(name: "#N/A"),
    first_fields(10, row_of(name: "#N/A")),
    first_fields(9, row_of(name: "#N/A")),
  ]
  stdout = """
    line 7: warning: the line seems to hold a row, but its # keeps that from being checked
    line 8: warning: the line seems to hold a row, but its # keeps that from being checked
    line 9: warning: the line looks like a row whose NAME is "#N/A", but its # makes it a comment
    line 10: warning: the line seems to hold a row, but its # keeps that from being checked
    1 row: 1 measurement, 0 fainter-than limits
    Passed: 0 errors, 4 warnings

    """
  expect run("", report_of(rows)) == CommandResult { stdout }
}

test "a row that has become a comment is pointed out, even if its NAME has the delimiter" {
  names = ["SS CYG", "#REF!", "#DIV/0!", "#SS CYG"]
  rows = names.map(name => row_of(name: name).replace(",", "!")) + [row_of(name: "#N/A")]
  stdout = """
    line 7: warning: the line seems to hold a row, but its # keeps that from being checked
    line 8: warning: the line seems to hold a row, but its # keeps that from being checked
    1 row: 1 measurement, 0 fainter-than limits
    Passed: 0 errors, 2 warnings

    """
  expect run("", header_text("!") + rows.join("\n")) == CommandResult { stdout }
}

test "a row that has run into a # line is pointed out, after that line's other problems" {
  headings = "NAME,DATE,MAG,MERR,FILT,TRANS,MTYPE,CNAME,CMAG,KNAME,KMAG,AMASS,GROUP,CHART,NOTES"
  report = """
    #TYPE=EXTENDED
    #OBSCODE=TST01
    #DELIM=,
    #DATE=JD
    #SOFTWARE=x{good_row}
    #{headings}{good_row}
    #{headings}
    #Night 2,,,,,,,,,,,,,,,
    #{good_row}
    # {good_row}
    #NOTE=x{good_row}
    {good_row}
    """
  stdout = """
    line 5: warning: the line seems to hold a row, but its # keeps that from being checked
    line 6: warning: the line seems to hold a row, but its # keeps that from being checked
    line 11: warning: "NOTE" isn't a known parameter, so the line is taken as a comment
    line 11: warning: the line seems to hold a row, but its # keeps that from being checked
    1 row: 1 measurement, 0 fainter-than limits
    Passed: 0 errors, 4 warnings

    """
  expect run("", report) == CommandResult { stdout }
}
