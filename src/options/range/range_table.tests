import ../../helpers { good_row, header_text, row_with }
import ../accepted_row { each_accepted_row }

fn ranges_in(report: [u8]) -> List<Range> {
  var ranges = RangeTable()
  each_accepted_row(report, (row, _) => ranges.add(row))
  ranges.by_key.values()
}

fn counts_in(report: [u8]) -> List<Int> {
  ranges_in(report).map(range => Int(range.measurements?.count else 0))
}

test "a range goes on under another delimiter" {
  expect counts_in("{header_text()}{good_row}\n#DELIM=;\n{good_row.replace(",", ";")}") == [2]
}

test "a row counts without a valid observer or date format" {
  expect counts_in("{header_text()}{each("#OBSCODE=", "#DATE=MJD")}\n{good_row}") == [1]
}

test "the first row doesn't count if its line gets the error for what the header lacks" {
  expect counts_in(header_text().replace("#OBSCODE", "# ") + "{good_row}\n".repeat(3)) == [2]
}

test "names only match in the case of ASCII letters" {
  rest = row_with(:star, " Ori")
  expect counts_in("{header_text()}α{rest}\nΑ{rest}\n α{rest.upper_ascii()}") == [2, 1]

  // These are α and β in an older encoding.
  expect counts_in(concat([header_text(), [0xe1], rest, "\n", [0xe2], rest])) == [1, 1]
}

test "a range's names can't control or flood the terminal" {
  text = each("A\tB", "A\u{9b}", "A\u{202e}", "x".repeat(41)[..])
  ranges = ranges_in(header_text() + row_with(each(:star, :filter), text))
  expect ranges.size == 1 and not ranges[0].describe().contains(text)
}
