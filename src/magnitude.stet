// The variable star's own brightness: the MAG field.
import ./number { Thousandths }
import ./problem { Problem, error, has_error, quoted, warning }

// Each case holds the number as it was written, since trailing zeros show its precision.
pub type Magnitude = measured(Text) | fainter_than(Text)

// Values beyond these are usually a program's placeholder, such as 99.999, or instrumental.
const brightest_likely = -5.0
const faintest_likely = 25.0

pub type LikelyValue = Thousandths where -5 <= it <= 25

pub fn parse(text: Str) -> Magnitude? {
  claim (result is not none) == is_valid(text)
  claim if result is some(brightness) { brightness.is_written_as(text) }

  // A number after a less-than sign is kept as a limit, digit for digit.
  claim if text.starts_with("<") and number.parse(text[1..].trim()) is not none {
    result is some(:fainter_than(limit)) and limit == text[1..].trim()
  }

  // A limit never becomes a measurement, nor a measurement a limit.
  claim if result is some(:measured(value)) { value == text and not text.starts_with("<") }
  claim if result is some(:fainter_than(_)) { text.starts_with("<") }

  digits = digits_of(text)
  _ = try number.parse(digits)
  if text.starts_with("<") { :fainter_than(digits) } else { :measured(digits) }
}

pub fn problems(text: Str) -> List<Problem> {
  claim has_error(result) == not is_valid(text)

  value = number.parse(digits_of(text)) else return [
    error("MAG must be a number such as 11.2, or a limit such as <14.5, not {quoted(text)}"),
  ]

  var found = List<Problem>()
  if not text.has('.') {
    found.push(warning("MAG {quoted(text)} should have a decimal point"))
  }

  if not is_likely(value) {
    found.push(
      warning(
        "MAG {quoted(text)} is outside the likely range of {brightest_likely} to {faintest_likely}"
      )
    )
  }

  found
}

// Spells a valid MAG in one way, so that 11.2 equals 11.20, but a limit never equals a measurement.
pub fn canonical(text: Str) -> Magnitude {
  digits = number.canonical(digits_of(text))
  if text.starts_with("<") { :fainter_than(digits) } else { :measured(digits) }
}

// Rounds the number to three decimals, or returns none if it gets the warning that it's unlikely.
pub fn Magnitude.likely_value(self) -> LikelyValue? {
  digits = match self {
    :measured(written) | :fainter_than(written) => written
  }

  value = number.parse(digits) else panic("a MAG that was read is a number")
  if not is_likely(value) { return none }
  rounded = number.rounded(digits) else panic("a likely MAG is small enough to round")
  LikelyValue.of(rounded) else panic("rounding keeps a likely MAG in its range")
}

fn is_likely(value: F64) -> Bool { brightest_likely <= value <= faintest_likely }

fn digits_of(text: Str) -> Str {
  if text.strip_prefix("<") is some(rest) { rest.trim() } else { text }
}

// The rules again, for the claims. These are kept apart from the code above on purpose.
pub spec fn is_valid(text: Str) -> Bool {
  number.parse(if text.starts_with("<") { text[1..].trim() } else { text }) is not none
}

pub spec fn Magnitude.is_written_as(self, text: Str) -> Bool {
  match self {
    :measured(value) => not text.starts_with("<") and value == text
    :fainter_than(limit) => text.starts_with("<") and limit == text[1..].trim()
  }
}
