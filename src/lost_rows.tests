import ./checker { Checker, Line, drawn_name, header_and_rows, outcome_after }
import ./helpers { all_declarations, described, good_row, header_text, row_with }
import ./row { Field }

test "a row that a spreadsheet's error turned into a comment is pointed out" {
  name = each("#N/A", "#REF!")
  doubt = "the line looks like a row whose NAME is \"{name}\", but its # makes it a comment"
  expect outcome_after(header_and_rows(1), row_with(:star, name)) == (["warning: {doubt}"], true)

  // It's also pointed out if no row has been read yet, even when none ever is.
  expect outcome_after(header_text(), row_with(:star, name))
    == (["warning: {doubt}", "error: the report has no rows"], false)
}

test "a row that names no star is never passed over in silence" (choices: List<u8>) {
  name = each("", "#") + drawn_name(choices)
  (declared, separator) = each((",", ","), (";", ";"), ("tab", "\t"))
  (_, is_star) = outcome_after(header_text(), row_with(:comparison_name, name))
  above = header_text(declared) + good_row.replace(",", separator)
  row = row_with(:star, name).replace(",", separator)
  expect outcome_after(above, row).0.is_empty() == is_star

  // What broke its name may have broken its magnitude too.
  expect is_star or not outcome_after(above, row.replace("11.235", "#N/A")).0.is_empty()
}

// Returns the problems of a line that follows a #DELIM line, or none if that was refused. The line
// is given with commas, which become the delimiter.
fn problems_under(declared: Str, line: Str) -> List<Text>? {
  var checker = Checker(Clock.now())
  _ = checker.check_line(Line("#DELIM={declared}"))
  separator = try checker.header.delimiter
  described(checker.check_line(Line(line.replace(",", "{Char(separator)}"))).problems)
}

test "under every delimiter that's accepted, a row that's swallowed by a # line gets a warning" {
  // These have no letters, since the delimiter may be one.
  rest = ",2450702.1234,11.235,0.003,,,,105,10.593,110,11.090,1.561,,16382,"
  headings = Field.all.map(field => field.heading).join(",")
  start = each("#N/A", "#REF!", "#VALUE!", "#DIV/0!", "#NAME?", "#{headings}1", "#SOFTWARE=x1")
  line = start + rest + each("", "1,2")
  expect all_declarations().filter(declared => problems_under(declared, line) == []) == []
}

test "a # line seems to hold a row by its count of fields, an = and a digit" {
  (first, count) = (each("#Night 2", "# zero=2"), each(1..=31))
  digit_at = each(0, 1, count - 1) % count
  others = List.filled_by(count, at => if at == digit_at { "x7" } else { "x=" })[1..]
  line = first + others.map(field => ",{field}").join("")
  is_deliberate = count == 15 and first == "#Night 2"
  doubt = "warning: the line seems to hold a row, but its # keeps that from being checked"
  expect problems_under(each(",", "!", "tab"), line)
    == if count >= 10 and digit_at > 0 and not is_deliberate { [doubt] } else { [] }
}

test "a # line isn't split on a guessed delimiter" {
  var checker = Checker(Clock.now())
  for line in each("", "#DELIM=;", "#DELIM=,\n#DELIM=").lines() {
    _ = checker.check_line(Line(line))
  }

  expect checker.check_line(Line("#SOFTWARE=x{good_row}")).problems.is_empty()
}

test "headings, rules and rows that were commented out are plain comments" {
  headings = Field.all.map(field => field.heading).join(",")
  comment = each(headings, good_row, " {good_row}", ",".repeat(14), "---,".repeat(14), "N/A")
  expect outcome_after(header_and_rows(each(1, 2)), "#{comment}") == ([], true)
}

test "a digit in a broken NAME is enough for a line of 15 fields, and for no other" {
  doubt = `warning: the line looks like a row whose NAME is "#DIV/0!", but its # makes it a comment`
  expect problems_under(",", "#DIV/0!{",".repeat(14)}") == [doubt]
  expect problems_under(",", "#DIV/0!{",".repeat(each(13, 15))}") == []
  expect problems_under(",", "#REF!{",".repeat(14)}") == []
}
