// Tells a name from what's written where there's none.
import ./row { is_left_out }

// What programs and people write in a name's place.
const placeholders: List<Text> = [
  "na", "nan", "nil", "none", "null", "unknown", "undefined", "missing", "indef", "ensemble",
]

// Marks don't make a placeholder a name, as in N.A. or "na".
pub fn is_name(text: Str) -> Bool {
  claim result == is_valid_name(text)

  if is_spreadsheet_error(text) { return false }
  word = text.bytes.filter(byte => byte.is_letter() or byte.is_digit())
  not word.is_empty() and not placeholders.any(it => word.equals_no_case_ascii(it))
}

// Such as #REF!, #NAME? or Err:502. Most are translated, so they're known by their form.
fn is_spreadsheet_error(text: Str) -> Bool {
  (text.has('#') and (text.has('!') or text.has('?'))) or text.contains("Err:")
}

// The rule again, for the claims. It's kept apart from the code above on purpose.
pub spec fn is_valid_name(text: Str) -> Bool {
  opaque
  word = text.bytes.filter(byte => byte is 'a'..='z' | 'A'..='Z' | '0'..='9')
  not is_left_out(text)
    and not word.is_empty()
    and not is_placeholder(word)
    and not (text.has('#') and text.has('!'))
    and not (text.has('#') and text.has('?'))
    and not text.contains("Err:")
}

spec fn is_placeholder(word: [u8]) -> Bool {
  word.equals_no_case_ascii("na")
    or word.equals_no_case_ascii("nan")
    or word.equals_no_case_ascii("nil")
    or word.equals_no_case_ascii("none")
    or word.equals_no_case_ascii("null")
    or word.equals_no_case_ascii("unknown")
    or word.equals_no_case_ascii("undefined")
    or word.equals_no_case_ascii("missing")
    or word.equals_no_case_ascii("indef")
    or word.equals_no_case_ascii("ensemble")
}
