// The character that separates a row's fields.

// Reads the value of #DELIM.
pub fn parse(value: Str) -> Ascii? {
  if value.equals_no_case_ascii("comma") { return ',' }
  if value.equals_no_case_ascii("tab") { return '\t' }
  [byte] = value.bytes else return none
  if byte is '!'..='~' and byte != '#' { Ascii.of(byte) } else { none }
}

pub fn describe(separator: Ascii) -> Text {
  if separator == '\t' { "tabs" } else { "\"{Char(separator)}\"" }
}
