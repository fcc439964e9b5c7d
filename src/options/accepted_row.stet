// The rows that --compare and --range start from. Each of them then leaves out some more: see the
// top of Comparer.add and of RangeTable.add.
import ../checker { CheckedLine, Line }
import ../problem { has_error }
import ../reading { Reading }
import ../row { Field }

// A row that was read, and whose line has no error.
pub type AcceptedRow {
  pub readonly line_number: Int,
  pub readonly reading: read Reading,
  bytes: [u8],
}

// `checked` is what the checker made of `line`.
pub fn AcceptedRow.of(line_number: Int, line: Line, checked: CheckedLine) -> AcceptedRow? {
  claim (result is none) == (checked.reading is none or has_error(checked.problems))
  claim if result is some(accepted) {
    accepted.line_number == line_number and accepted.is_taken_from(line, checked)
  }

  if checked.problems.any(found => found.severity is :error) { return none }
  reading = checked.reading else return none
  AcceptedRow { line_number, reading, bytes: line.bytes }
}

// Returns a field's own bytes, with the spaces around it. The reading has it as text, in which all
// the bytes that aren't UTF-8 are one letter.
pub fn AcceptedRow.bytes_of(self, field: Field) -> [u8] {
  claim @written_fields().get(Int(field)) == result

  @bytes.split(@reading.row.separator).get(Int(field))
    else panic("a line has the same delimiters as bytes and as text")
}

// For the claims.
pub spec fn AcceptedRow.is_taken_from(self, line: Line, checked: CheckedLine) -> Bool {
  not has_error(checked.problems)
    and @bytes == line.bytes
    and checked.reading is some(reading)
    and identical(reading, @reading)
}

pub spec fn AcceptedRow.written_fields(self) -> [[u8]] { @bytes.parts(@reading.row.separator) }
