// Numbers as a report writes them.

// Reads a plain decimal, which may have a sign but no exponent.
pub fn parse(text: Str) -> F64? {
  if text.has('e') or text.has('E') { none } else { text.to_float() }
}

expect parse("11.25") == 11.25 and parse("-.5") == -0.5 and parse("+9") == 9.0

test "other spellings aren't numbers" {
  expect parse(each("", ".", "-", "1e3", "1E3", "nan", "inf", "11,2", "1.2.3", "1_0", "0x1", "1 2"))
    is none
}
