// The character that separates a row's fields.
import ./problem { quoted }

// What a value of #DELIM comes to. Splitting on a character that's used in magnitudes would take a
// limit such as <14.5 apart.
pub type Declaration = accepted(Ascii) | used_in_magnitudes | invalid

pub fn parse(value: Str) -> Declaration {
  // A delimiter is the character that was written or named, and is never guessed.
  claim if result.separator() is some(separator) {
    value.bytes == [separator]
      or (separator == ',' and value.equals_no_case_ascii("comma"))
      or (separator == '\t' and value.equals_no_case_ascii("tab"))
  }

  claim (result.separator() is not none)
    == (value.equals_no_case_ascii("comma")
      or value.equals_no_case_ascii("tab")
      or (value.size == 1 and value[0] is 33..=126 and not "#<.+-0123456789".has(value[0])))

  if value.equals_no_case_ascii("comma") { return :accepted(',') }
  if value.equals_no_case_ascii("tab") { return :accepted('\t') }
  [byte] = value.bytes else return :invalid
  match byte {
    '<' | '.' | '+' | '-' | '0'..='9' => :used_in_magnitudes
    '!'..='~' if byte != '#' => :accepted(byte)
    else => :invalid
  }
}

pub fn Declaration.separator(self) -> Ascii? {
  if self is :accepted(separator) { separator } else { none }
}

pub fn describe(separator: Ascii) -> Text {
  if separator == '\t' { "tabs" } else { quoted("{Char(separator)}") }
}
