// A report is plain ASCII text.
import ./problem { Problem, error, has_error, warning }

fn is_control(byte: u8) -> Bool { (byte < ' ' and byte != '\t') or byte == 127 }

pub fn problems(line: [u8]) -> List<Problem> {
  claim has_error(result) == not is_plain_text(line)

  if line.has(0) {
    [error("the line has a zero byte; save the report as plain text, not as UTF-16")]
  } else if line.has('\r') {
    [error("the line has a stray carriage return; end lines with LF or CR LF")]
  } else if line.any(is_control) {
    [error("the line has a control character")]
  } else if not line.is_ascii() {
    [warning("the line has characters outside ASCII, which may not survive submission")]
  } else {
    []
  }
}

// The rule again, for the claims.
pub spec fn is_plain_text(line: [u8]) -> Bool {
  every byte in line { byte is not 0..=8 | 10..=31 | 127 }
}

expect problems("SS CYG\t11.2 ~").is_empty()

test "control characters are errors" {
  expect problems(each("#\u{0}T", "#a\rb", "\u{1b}", "é\u{7f}")).map(it => it.severity) == [:error]
}

test "UTF-8 and Latin-1 letters are warnings" {
  expect problems("café").map(it => it.severity) == [:warning]
  expect problems([0xe9]).map(it => it.severity) == [:warning]
}
