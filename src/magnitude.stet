// The variable star's own brightness: the MAG field.
import ./number
import ./problem { Problem, error, has_error, quoted, warning }

// Each case holds the number as it was written, since trailing zeros show its precision.
pub type Magnitude = measured(Text) | fainter_than(Text)

// Values beyond these are usually a program's placeholder, such as 99.999, or instrumental.
const brightest_likely = -5.0
const faintest_likely = 25.0

pub fn parse(text: Str) -> Magnitude? {
  claim (result is not none) == is_valid(text)
  claim if result is some(brightness) { brightness.is_written_as(text) }

  // A number after a less-than sign is kept as a limit, digit for digit.
  claim if text.starts_with("<") and number.parse(text[1..].trim()) is not none {
    result is some(:fainter_than(limit)) and limit == text[1..].trim()
  }

  // A limit never becomes a measurement, nor a measurement a limit.
  claim if result is some(:measured(value)) { value == text and not text.starts_with("<") }
  claim if result is some(:fainter_than(_)) { text.starts_with("<") }

  digits = digits_of(text)
  _ = try number.parse(digits)
  if text.starts_with("<") { :fainter_than(digits) } else { :measured(digits) }
}

pub fn problems(text: Str) -> List<Problem> {
  claim has_error(result) == not is_valid(text)

  value = number.parse(digits_of(text)) else return [
    error("MAG must be a number such as 11.2, or a limit such as <14.5, not {quoted(text)}"),
  ]

  var found = List<Problem>()
  if not text.has('.') {
    found.push(warning("MAG {quoted(text)} should have a decimal point"))
  }

  if not (brightest_likely <= value <= faintest_likely) {
    found.push(
      warning(
        "MAG {quoted(text)} is outside the likely range of {brightest_likely} to {faintest_likely}"
      )
    )
  }

  found
}

// Spells a valid MAG in one way, so that 11.2 equals 11.20, but a limit never equals a measurement.
pub fn canonical(text: Str) -> Magnitude {
  digits = number.canonical(digits_of(text))
  if text.starts_with("<") { :fainter_than(digits) } else { :measured(digits) }
}

fn digits_of(text: Str) -> Str {
  if text.strip_prefix("<") is some(rest) { rest.trim() } else { text }
}

// The rules again, for the claims. These are kept apart from the code above on purpose.
pub spec fn is_valid(text: Str) -> Bool {
  number.parse(if text.starts_with("<") { text[1..].trim() } else { text }) is not none
}

pub spec fn Magnitude.is_written_as(self, text: Str) -> Bool {
  match self {
    :measured(value) => not text.starts_with("<") and value == text
    :fainter_than(limit) => text.starts_with("<") and limit == text[1..].trim()
  }
}
