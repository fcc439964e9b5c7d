// The character that separates a row's fields.

// Reads the value of #DELIM.
pub fn parse(value: Str) -> Ascii? {
  // A delimiter is the character that was written or named, and is never guessed.
  claim if result is some(separator) {
    value.bytes == [separator]
      or (separator == ',' and value.equals_no_case_ascii("comma"))
      or (separator == '\t' and value.equals_no_case_ascii("tab"))
  }

  claim (result is not none)
    == (value.equals_no_case_ascii("comma")
      or value.equals_no_case_ascii("tab")
      or (value.size == 1 and value[0] is 33..=34 | 36..=126))

  if value.equals_no_case_ascii("comma") { return ',' }
  if value.equals_no_case_ascii("tab") { return '\t' }
  [byte] = value.bytes else return none
  if byte is '!'..='~' and byte != '#' { Ascii.of(byte) } else { none }
}

pub fn describe(separator: Ascii) -> Text {
  if separator == '\t' { "tabs" } else { "\"{Char(separator)}\"" }
}
