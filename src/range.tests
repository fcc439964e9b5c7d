fn measured(line: Int, value: LikelyValue) -> Point { Point { line, value, is_limit: false } }
fn limit(line: Int, value: LikelyValue) -> Point { Point { line, value, is_limit: true } }

// Returns what the range's line says after its title.
fn figures(points: [Point]) -> Text {
  var range = Range("X", points[0])
  for point in points[1..] { range.add(point) }
  range.describe().trim_prefix("range of X: ")
}

test "a single row is both ends" {
  expect figures([measured(6, 11.2)])
    == "1 row, brightest 11.200 on line 6, faintest 11.200 on line 6, span 0.000"
}

test "of equal points, the first is named" {
  expect figures([measured(6, 25), measured(7, -5), measured(8, 25), measured(9, -5)])
    == "4 rows, brightest -5.000 on line 7, faintest 25.000 on line 6, span 30.000"
}

test "a count has commas, and a line number has none" {
  expect figures(List.filled_by(1000, at => measured(1000 + at, -0.5)))
    == "1,000 rows, brightest -0.500 on line 1000, faintest -0.500 on line 1000, span 0.000"
}

test "a limit that isn't an end only adds to the count" {
  expect figures([measured(6, 9), measured(7, 14), limit(8, each(9, 12, 14))])
    == "3 rows, brightest 9.000 on line 6, faintest 14.000 on line 7, span 5.000"
}

test "a limit stays one as the faintest, and only bounds the span" {
  expect figures([measured(6, 11.2), limit(7, 14.5), measured(8, 14.5)])
    == "3 rows, brightest 11.200 on line 6, faintest <14.500 on line 7, span at least 3.300"
}

test "a limit stays one as the brightest, and gives no span" {
  expect figures([measured(6, 11.2), limit(7, 1.45)])
    == "2 rows, brightest <1.450 on line 7, faintest 11.200 on line 6, span unknown"
  expect figures([limit(6, 14.5)])
    == "1 row, brightest <14.500 on line 6, faintest <14.500 on line 6, span unknown"
}
