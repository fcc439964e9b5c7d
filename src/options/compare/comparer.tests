import ../../helpers { good_row, header_text, row_with, rows_with_stars }
import ../../row { Field }
import ../accepted_row { each_accepted_row }

fn compared(report: [u8]) -> ComparerOutput {
  var comparer = Comparer()
  each_accepted_row(report, (row, header) => comparer.add(row, header))
  comparer.finish()
}

fn warnings_in(report: [u8]) -> List<Text> {
  compared(report).findings.map(found => "{found.line}: {found.problem.message}")
}

// The first of `lines` is line 6.
fn warnings_for(lines: [Text]) -> List<Text> { warnings_in(header_text() + lines.join("\n")) }

test "a repeat names the first row with its MAG, and a conflict the first row of all" {
  magnitudes = ["14.5", "< 14.50", "14.50", "<14.5", "11.2", "+14.5", "11.20"]
  expect warnings_for(magnitudes.map(text => row_with(:magnitude, text))) == [
    `7: MAG "< 14.50" conflicts with "14.5" on line 6`,
    "8: the row repeats line 6",
    "9: the row repeats line 7",
    `10: MAG "11.2" conflicts with "14.5" on line 6`,
    "11: the row repeats line 6",
    "12: the row repeats line 10",
  ]
}

test "a repeat may be written another way, and needn't be the next row" {
  (field, text) = each(
    (Field.star, " ss cyg "),
    (Field.filter, "v"),
    (Field.date, "2450702.123400"),
    (Field.comparison_name, "120"),
    (Field.notes, "pasted"),
  )
  expect warnings_for([good_row, row_with(:filter, "B"), row_with(field, text)])
    == ["8: the row repeats line 6"]
}

test "another star, filter or time is another observation" {
  (field, text) =
    each((Field.star, "SS  CYG"), (Field.filter, "CV"), (Field.date, "2450702.123400000001"))
  expect warnings_for([good_row, row_with(field, text)]) == []
}

test "another observer or date format is another observation" {
  (other, same) = each(("#OBSCODE=TST02", "#OBSCODE=tst01"), ("#DATE=HJD", "#DATE=jd"))
  expect warnings_for([good_row, other, good_row, same, good_row]) == ["10: the row repeats line 6"]
}

test "a repeat is found under another delimiter" {
  expect warnings_for([good_row, "#DELIM=;", good_row.replace(",", ";")])
    == ["8: the row repeats line 6"]
}

test "names only match in the case of ASCII letters" {
  expect warnings_for([row_with(:star, "α Ori"), row_with(:star, "Α Ori")]) == []

  // These are α and β in an older encoding.
  rest = row_with(:star, " Ori")
  expect warnings_in(concat([header_text(), [0xe1], rest, "\n", [0xe2], rest])) == []
}

test "a line with an error takes no part" {
  bad_row = each(row_with(:transformed, "MAYBE"), row_with(:notes, "\u{7}"), "{good_row},")
  expect warnings_for([bad_row, good_row, bad_row, good_row]) == ["9: the row repeats line 7"]

  // The first row's line gets the error for what the header lacks.
  header = header_text().replace("#SOFTWARE", "# SOFTWARE")
  expect warnings_in(header + "{good_row}\n".repeat(3)) == ["8: the row repeats line 7"]
}

test "a row takes no part without a valid observer and date format" {
  expect warnings_for([good_row, each("#OBSCODE=", "#DATE=MJD"), good_row, good_row]) == []
  header = header_text().replace(each("#OBSCODE", "#DATE"), "# ")
  expect warnings_in(header + "{good_row}\n".repeat(3)) == []
}

fn summaries_for(lines: [Text]) -> List<Text> {
  compared(header_text() + lines.join("\n")).summaries
}

test "a series has the names of its first row, and is listed by that row's line" {
  stars = ["a,10,K,10.5", "Ensemble,na,k,11", "ENSEMBLE,na,K,11.2", "A,-8,k,-7.4", "A,9,K,na"]
  expect summaries_for(rows_with_stars(stars)) == [
    `series from line 6: "SS CYG" in "V", check star "K" against "a": 2 rows, median 0.600, scatter 0.100`,
    `series from line 7: "SS CYG" in "V", check star "k" against an ensemble: 2 rows, median 11.200, scatter 0.200`,
  ]
}

test "another star, filter, comparison star, check star or observer is another series" {
  later = row_with(:date, "2450703.1")
  (old_text, new_text) = each(
    ("SS CYG", "U GEM"),
    (",V,", ",B,"),
    (",105,", ",106,"),
    ("105,10.593", "ENSEMBLE,na"),
    (",110,", ",111,"),
    ("105,10.593,110", "10,10.593,5110"),
    ("105,10.593,110", "110,10.593,105"),
    ("SS CYG", "#OBSCODE=TST02\nSS CYG"),
  )
  expect summaries_for([good_row, later.replace(old_text, new_text)]) == []
}

test "a series goes on under another date format" {
  expect summaries_for([good_row, "#DATE=HJD", good_row]).size == 1
}

test "a repeat is left out of a series, but a conflicting row stays in" {
  expect summaries_for([good_row, good_row]) == []
  expect summaries_for([good_row, row_with(:magnitude, "<14.5")]).size == 1

  // It's left out even if the row that it repeats isn't in the series.
  expect summaries_for([row_with(:check_magnitude, "na"), good_row, row_with(:date, "2450703.1")])
    == []
}

test "a series' line has commas in its count, and no sign on zero" {
  stars = List.filled(1000, "105,-0.0001,110,-0.0004"[..])
  expect summaries_for(rows_with_stars(stars))[0]
    .ends_with(": 1,000 rows, median 0.000, scatter 0.000")
}

test "a series' names can't control or flood the terminal" {
  text = each("A\tB", "A\u{9b}", "A\u{202e}", "x".repeat(41)[..])
  row = row_with(each(:star, :filter, :comparison_name, :check_name), text)
  summaries = summaries_for([row, row.replace("2450702", "2450703")])
  expect summaries.size == 1 and not summaries[0].contains(text)
}

test "one line's warnings are a conflict, then an outlier, then a scatter" {
  stars = ["14", "12", "12.15", "11.85", "12", "12.2", "10"].map(text => "ENSEMBLE,na,110,{text}")
  rows = rows_with_stars(stars.map(text => text[..]))
  earlier = rows_with_stars(["105,na,na,na"])[0].replace("11.235", "11.3")
  expect warnings_for([earlier] + rows + [rows[1]]) == [
    `7: MAG "11.235" conflicts with "11.3" on line 6`,
    "7: the check star is 2.000 fainter than usual in the series from line 7",
    "7: the check star scatters by 0.150 in the series from line 7",
    "13: the check star is 2.000 brighter than usual in the series from line 7",
    "14: the row repeats line 8",
  ]
}
