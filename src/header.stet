// The lines that begin with #: parameters such as #DELIM=, and comments.
import ./date { DateFormat }
import ./delimiter
import ./problem { Problem, error, quoted, warning }

// Only a parameter that may change can be given again, or among the rows.
table Parameter | key: Str   | is_required: Bool | may_change: Bool {
  file_type     | "TYPE"     | true              | false
  observer      | "OBSCODE"  | true              | true
  software      | "SOFTWARE" | true              | false
  delimiter     | "DELIM"    | true              | false
  date_format   | "DATE"     | true              | true
  detector      | "OBSTYPE"  | false             | false
}

// What the lines so far have declared. A value that's missing or was refused is none.
pub type Header {
  pub readonly delimiter: Ascii? = none,
  pub readonly date_format: DateFormat? = none,
  given: Set<Parameter> = Set(),
}

pub fn Header.new() -> Header { Header {} }

// `text` is the line without its #.
pub fn Header.read_line(edit self, text: Str, is_among_rows: Bool) -> List<Problem> {
  // Only a #DELIM line sets the delimiter, and it always replaces the one before.
  spec is_delim = text.cut('=').0.trim_end().equals_no_case_ascii("DELIM")
  claim @delimiter
    == if is_delim and text.cut('=').1 is some(declared) {
      delimiter.parse(declared.trim())
    } else {
      old @delimiter
    }

  (before, some(value)) = text.cut('=') else return []
  key = before.trim_end()
  parameter = parameter_named(key) else return unknown_key_problems(key)

  var problems = @declare(parameter, value.trim())
  if not parameter.may_change and (is_among_rows or @given.has(parameter)) {
    problems.push(warning("#{parameter.key} should be given once, before the first row"))
  }

  @given.add(parameter)
  problems
}

// Returns an error for each required parameter that hasn't been given.
pub fn Header.missing_parameters(self) -> List<Problem> {
  missing = Parameter.all.filter(parameter => parameter.is_required and not @given.has(parameter))
  missing.map(parameter => error("a #{parameter.key}= line is needed before the first row"))
}

fn parameter_named(key: Str) -> Parameter? {
  Parameter.all.first_where(parameter => key.equals_no_case_ascii(parameter.key))
}

// A comment may have an = in it, but one word right after the # could be a mistyped parameter.
fn unknown_key_problems(key: Str) -> List<Problem> {
  if key.is_empty() or not key.bytes.all(byte => byte.is_letter()) { return [] }
  [warning("{quoted(key)} isn't a known parameter, so the line is taken as a comment")]
}

fn Header.declare(edit self, parameter: Parameter, value: Str) -> List<Problem> {
  (is_valid, expected) = match parameter {
    :file_type => (value.equals_no_case_ascii("EXTENDED"), "EXTENDED")
    :observer => (is_observer_code(value), "an observer code of letters and digits")
    :software => (not value.is_empty(), "the software's name and version")
    :detector => (value.upper_ascii() is "CCD" | "DSLR" | "PEP", "CCD, DSLR or PEP")
    :delimiter => {
      @delimiter = delimiter.parse(value)
      (@delimiter is not none, "the word comma or tab, or one visible ASCII character other than #")
    }
    :date_format => {
      @date_format = DateFormat.from_name(value.lower_ascii())
      (@date_format is not none, "JD, HJD or EXCEL")
    }
  }

  if is_valid {
    []
  } else {
    [error("#{parameter.key} must be {expected}, not {quoted(value)}")]
  }
}

fn is_observer_code(text: Str) -> Bool {
  not text.is_empty() and text.bytes.all(byte => byte.is_letter() or byte.is_digit())
}
