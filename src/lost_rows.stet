// Finds the rows that are lost in a # line. That happens if a row's NAME is a spreadsheet's #N/A or
// #REF!, or if the line break before the row is missing.
import ./header { Header }
import ./names { is_name }
import ./problem { Problem, quoted, warning }
import ./row { field_count }

// A # line with fewer fields than this isn't taken for a row.
const min_fields = 10

// `line` begins with #.
pub fn problem_in(line: Str, header: Header) -> Problem? {
  claim if seems_to_hold_row(line, header) { result is not none }
  claim if result is some(found) { found.severity is :warning }

  fields = line.split(try header.delimiter).list()
  if is_row_with_broken_name(fields) {
    name = quoted(fields[0].trim())
    warning("the line looks like a row whose NAME is {name}, but its # makes it a comment")
  } else if has_row_after_first(fields) and not is_commented_out(fields) {
    warning("the line seems to hold a row, but its # keeps that from being checked")
  } else {
    none
  }
}

// The whole line is the row, so its digit may be in any field.
fn is_row_with_broken_name(fields: [Str]) -> Bool {
  fields.size == field_count and not is_name(fields[0].trim()) and has_digit(fields)
}

// The first field holds the comment or the parameter, so a digit there says nothing.
fn has_row_after_first(fields: [Str]) -> Bool {
  fields.size >= min_fields and has_digit(fields[1..])
}

// A row that was commented out on purpose is whole, and doesn't begin like a parameter.
fn is_commented_out(fields: [Str]) -> Bool { fields.size == field_count and not fields[0].has('=') }

// A row has a digit, but headings and ruled lines have none.
fn has_digit(fields: [Str]) -> Bool {
  fields.any(field => field.bytes.any(byte => byte.is_digit()))
}

// The rule again, for the claims. A line of 15 fields is left out, since it may have been commented
// out on purpose. One that begins like a parameter wasn't.
pub spec fn seems_to_hold_row(line: Str, header: Header) -> Bool {
  opaque
  declared = header.delimiter else return false
  parts = line.bytes.parts(declared)
  parts.size >= 10
    and (any at in 1..parts.size { parts[at].any(byte => byte is '0'..='9') })
    and (parts.size != 15 or parts[0].has('='))
}
