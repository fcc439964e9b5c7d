import ./helpers { good_row }

test "a row is split on the declared delimiter alone" {
  separator: Ascii = each(';', '|', '!', '\t')
  line = "{good_row.replace(",", "{Char(separator)}")}, then cloud"
  row = Row.split(line, separator)
  expect row.get(:star) == "SS CYG"
  expect row.get(:notes) == "na, then cloud"
  expect Row.split(good_row, separator) fails WrongFieldCount { found: 1, .. }
}

test "empty fields keep their places, and spaces around a field are dropped" {
  line = "\t 2450702.5 {"\t".repeat(13)}"
  row = Row.split(line, '\t')
  expect row.get(:star) == "" and row.get(:date) == "2450702.5" and row.get(:notes) == ""
}

test "a row has exactly 15 fields" {
  expect Row.split(good_row.trim_suffix(",na"), ',') fails WrongFieldCount { found: 14, .. }
  line = each("{good_row},", "{good_row.trim_suffix("na")}\"moon, haze\"")
  expect Row.split(line, ',') fails WrongFieldCount { found: 16, .. }
}

test "the hint suits the number of fields" {
  expect WrongFieldCount { found: 14, separator: ';' }.message()
    == `expected 15 fields separated by ";", but found 14; write na for a value that's missing`
  expect WrongFieldCount { found: 16, separator: ';' }.message().ends_with("even in quotes")
}
