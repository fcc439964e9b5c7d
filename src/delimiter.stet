// The character that separates a row's fields.
import ./problem { quoted }

// Reads the value of #DELIM.
pub fn parse(value: Str) -> Ascii? {
  // A delimiter is the character that was written or named, and is never guessed.
  claim if result is some(separator) {
    value.bytes == [separator]
      or (separator == ',' and value.equals_no_case_ascii("comma"))
      or (separator == '\t' and value.equals_no_case_ascii("tab"))
  }

  claim (result is not none)
    == (value.equals_no_case_ascii("comma")
      or value.equals_no_case_ascii("tab")
      or (value.size == 1 and value[0] is 33..=126 and not "#<.+-0123456789".has(value[0])))

  if value.equals_no_case_ascii("comma") { return ',' }
  if value.equals_no_case_ascii("tab") { return '\t' }
  if is_used_in_magnitudes(value) { return none }
  [byte] = value.bytes else return none
  if byte is '!'..='~' and byte != '#' { Ascii.of(byte) } else { none }
}

// Splitting on such a character would take a limit such as <14.5 apart.
pub fn is_used_in_magnitudes(value: Str) -> Bool {
  value.bytes is ['<' | '.' | '+' | '-' | '0'..='9']
}

pub fn describe(separator: Ascii) -> Text {
  if separator == '\t' { "tabs" } else { quoted("{Char(separator)}") }
}
