// A row of the report, split into its fields.
import ./delimiter

// The fields in the order of a row, with the headings that the format gives them.
pub table Field        | heading: Str | may_be_na: Bool {
  star                 | "NAME"       | false
  date                 | "DATE"       | false
  magnitude            | "MAG"        | false
  uncertainty          | "MERR"       | true
  filter               | "FILT"       | false
  transformed          | "TRANS"      | false
  magnitude_type       | "MTYPE"      | false
  comparison_name      | "CNAME"      | false
  comparison_magnitude | "CMAG"       | true
  check_name           | "KNAME"      | true
  check_magnitude      | "KMAG"       | true
  airmass              | "AMASS"      | true
  group                | "GROUP"      | true
  chart                | "CHART"      | true
  notes                | "NOTES"      | true
}

pub const field_count = 15
expect Field.all.size == field_count

pub type Row { pub readonly fields: List<Str>, pub readonly separator: Ascii }
  where fields.size == field_count

pub data WrongFieldCount { found: Int, separator: Ascii }

// The format has no quoting, so every delimiter ends a field.
pub fn Row.split(line: Str, separator: Ascii) -> Row {
  claim succeeds == (line.bytes.parts(separator).size == 15)
  claim if succeeds { result.separator == separator }
  claim if succeeds {
    every at in 0..15 { result.fields[at].bytes == line.bytes.parts(separator)[at] }
  }

  fields = line.split(separator).list()
  if fields.size != field_count { fail WrongFieldCount { found: fields.size, separator } }
  Row { fields, separator }
}

// Returns a field without the spaces around it.
pub fn Row.get(self, field: Field) -> Str { @fields[Int(field)].trim() }

// The format writes na for a value that isn't there.
pub fn is_absent(text: Str) -> Bool { text.is_empty() or text.equals_no_case_ascii("na") }

// The same rule, for the claims. It's kept apart from the code on purpose.
pub spec fn is_left_out(text: Str) -> Bool { text == "" or text.equals_no_case_ascii("na") }

pub fn WrongFieldCount.message(self) -> Text {
  name = delimiter.describe(@separator)
  hint = if @found == 1 {
    "does #DELIM match the rows?"
  } else if @found < field_count {
    "write na for a value that's missing"
  } else {
    "the delimiter can't end the row or be inside a field, even in quotes"
  }

  "expected {field_count} fields separated by {name}, but found {@found}; {hint}"
}
