fn measured(line: Int, value: LikelyValue) -> (Kind, Point) {
  (:measurement, Point { line, value })
}

fn limit(line: Int, value: LikelyValue) -> (Kind, Point) { (:limit, Point { line, value }) }

// Returns what the range's line says after its title.
fn figures(points: [(Kind, Point)]) -> Text {
  var range = Range("X", points[0].0, points[0].1)
  for (kind, point) in points[1..] { range.add(kind, point) }
  range.describe().trim_prefix("range of X: ")
}

test "a single row is both ends" {
  expect figures([measured(6, 11.2)])
    == "1 row, brightest 11.200 on line 6, faintest 11.200 on line 6, span 0.000"
}

test "of equal points, the first is named" {
  expect figures([measured(6, 25), measured(7, -5), measured(8, 25), measured(9, -5)])
    == "4 rows, brightest -5.000 on line 7, faintest 25.000 on line 6, span 30.000"
}

test "a count has commas, and a line number has none" {
  expect figures(List.filled_by(1000, at => measured(1000 + at, -0.5)))
    == "1,000 rows, brightest -0.500 on line 1000, faintest -0.500 on line 1000, span 0.000"
}

test "a limit comes after the measurements' figures, wherever its number falls" {
  value: LikelyValue = each(1.45, 9, 12, 14, 14.5)
  points = [measured(7, 9), measured(8, 14)]
  expect figures(each([limit(6, value)] + points, points + [limit(6, value)]))
    == "2 rows, brightest 9.000 on line 7, faintest 14.000 on line 8, span 5.000; "
      + "also 1 limit, from <{value} on line 6 to <{value} on line 6"
}

test "limits alone give no span, and of equal ones the first is named" {
  expect figures([limit(6, 14.5)])
    == "no measurements; 1 limit, from <14.500 on line 6 to <14.500 on line 6"
  expect figures([limit(6, 25), limit(7, -5), limit(8, 25), limit(9, -5)])
    == "no measurements; 4 limits, from <-5.000 on line 7 to <25.000 on line 6"
}

test "a count of limits has commas too" {
  expect figures(List.filled_by(1000, at => limit(1000 + at, 14)))
    == "no measurements; 1,000 limits, from <14.000 on line 1000 to <14.000 on line 1000"
}
