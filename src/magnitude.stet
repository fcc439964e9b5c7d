// The variable star's own brightness: the MAG field.
import ./number { Thousandths }
import ./problem { Problem, error, has_error, quoted, warning }

// A limit says that the star was fainter than its number, and is written with a <.
pub type Kind = measurement | limit

// The number is as it was written, since trailing zeros show its precision.
pub data Magnitude { kind: Kind, written: Text }

// The number is spelled in one way, so that 11.2 equals 11.20.
pub data CanonicalMagnitude { kind: Kind, number: Text }

// Values beyond these are usually a program's placeholder, such as 99.999, or instrumental.
const brightest_likely = -5.0
const faintest_likely = 25.0

pub type LikelyValue = Thousandths where -5 <= it <= 25

pub fn parse(text: Str) -> Magnitude? {
  claim (result is not none) == is_valid(text)
  claim if result is some(brightness) { brightness.is_written_as(text) }

  // A number after a less-than sign is kept as a limit, digit for digit.
  claim if text.starts_with("<") and number.parse(text[1..].trim()) is not none {
    result is some(brightness)
      and brightness.kind is :limit
      and brightness.written == text[1..].trim()
  }

  // A limit never becomes a measurement, nor a measurement a limit.
  claim if result?.kind == :measurement { result?.written == text and not text.starts_with("<") }
  claim if result?.kind == :limit { text.starts_with("<") }

  digits = digits_of(text)
  _ = try number.parse(digits)
  Magnitude { kind: if text.starts_with("<") { :limit } else { :measurement }, written: digits }
}

pub fn problems(text: Str) -> List<Problem> {
  claim has_error(result) == not is_valid(text)

  value = number.parse(digits_of(text)) else return [
    error("MAG must be a number such as 11.2, or a limit such as <14.5, not {quoted(text)}"),
  ]

  var found = List<Problem>()
  if not text.has('.') {
    found.push(warning("MAG {quoted(text)} should have a decimal point"))
  }

  if not is_likely(value) {
    found.push(
      warning(
        "MAG {quoted(text)} is outside the likely range of {brightest_likely} to {faintest_likely}"
      )
    )
  }

  found
}

pub fn Magnitude.canonical(self) -> CanonicalMagnitude {
  CanonicalMagnitude { kind: @kind, number: number.canonical(@written) }
}

// Rounds the number to three decimals, or returns none if it gets the warning that it's unlikely.
pub fn Magnitude.likely_value(self) -> LikelyValue? {
  value = number.parse(@written) else panic("a MAG that was read is a number")
  if not is_likely(value) { return none }
  rounded = number.rounded(@written) else panic("a likely MAG is small enough to round")
  LikelyValue.of(rounded) else panic("rounding keeps a likely MAG in its range")
}

fn is_likely(value: F64) -> Bool { brightest_likely <= value <= faintest_likely }

fn digits_of(text: Str) -> Str {
  if text.strip_prefix("<") is some(rest) { rest.trim() } else { text }
}

// The rules again, for the claims. These are kept apart from the code above on purpose.
pub spec fn is_valid(text: Str) -> Bool {
  number.parse(if text.starts_with("<") { text[1..].trim() } else { text }) is not none
}

pub spec fn Magnitude.is_written_as(self, text: Str) -> Bool {
  match @kind {
    :measurement => not text.starts_with("<") and @written == text
    :limit => text.starts_with("<") and @written == text[1..].trim()
  }
}
