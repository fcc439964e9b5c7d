// Numbers as a report writes them.

pub type Thousandths = Decimal(3)

// Reads a plain decimal, which may have a sign but no exponent.
pub fn parse(text: Str) -> F64? {
  if text.has('e') or text.has('E') { none } else { text.to_float() }
}

// Spells a number that `parse` accepts in one way, so that equal numbers have equal texts. An F64
// won't do for that, since it loses a Julian date's tenth decimal.
pub fn canonical(text: Str) -> Text {
  (whole, fraction) = digits_around_point(text)
  digits = "{whole.trim_start_chars("0")}.{fraction.trim_end_chars("0")}"
  if text.starts_with("-") and digits != "." { "-{digits}" } else { digits }
}

// Rounds a number that `parse` accepts, with halves away from zero, or returns none if it's too
// large. It goes by the digits, since the nearest F64 to a half may be on either side of it.
pub fn rounded(text: Str) -> Thousandths? {
  (whole, fraction) = digits_around_point(text)
  ten_thousandths = try "{whole}{fraction.first_bytes(4).pad_end(4, '0')}".parse_digits(10)
  units = ten_thousandths / 10 + Int(ten_thousandths % 10 >= 5)
  Thousandths.units(if text.starts_with("-") { -units } else { units })
}

fn digits_around_point(text: Str) -> (Str, Str) {
  (whole, fraction) = text.trim_prefix("+").trim_prefix("-").cut('.')
  (whole, fraction else "")
}

expect parse("11.25") == 11.25 and parse("-.5") == -0.5 and parse("+9") == 9.0

test "other spellings aren't numbers" {
  expect parse(each("", ".", "-", "1e3", "1E3", "nan", "inf", "11,2", "1.2.3", "1_0", "0x1", "1 2"))
    is none
}
