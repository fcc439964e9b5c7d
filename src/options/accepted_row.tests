import ../checker { Checker }
import ../header { Header }
import ../helpers { good_row, report_of, row_of }

// Checks a report as main does, and passes on each row that's accepted.
pub fn each_accepted_row(report: [u8], handle: fn(AcceptedRow, Header)) {
  var checker = Checker(Clock.now())
  for index, bytes in report.split('\n').list() {
    line = Line(bytes)
    checked = checker.check_line(line)
    if AcceptedRow.of(index + 1, line, checked) is some(row) { handle(row, checker.header) }
  }
}

test "a row is accepted with a warning, but not with an error" {
  report = report_of([good_row, row_of(trans: "MAYBE"), row_of(mag: "99.9"), "#{good_row}", "1,2"])
  var lines = List<Int>()
  each_accepted_row(report, (row, _) => lines.push(row.line_number))
  expect lines == [6, 8]
}

test "bytes that aren't UTF-8 never swallow the delimiter after them" {
  broken: List<u8> = each([0xc3], [0xe2], [0xe2, 0x82], [0xf0, 0x9f, 0x8c], [0xff])
  var fields = List<List<u8>>()
  each_accepted_row(concat([report_of([]), "A", broken, row_of(name: "")]), (row, _) => {
    fields = [copy row.bytes_of(:star), copy row.bytes_of(:notes)]
  })

  expect fields == [concat(["A", broken]), concat(["na"])]
}
