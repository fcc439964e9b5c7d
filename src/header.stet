// The lines that begin with #: parameters such as #DELIM=, and comments.
import ./date { DateFormat }
import ./delimiter
import ./problem { Problem, error, has_error, quoted, warning }

// Only a parameter that may change can be given again, or among the rows.
table Parameter | key: Str   | is_required: Bool | may_change: Bool {
  file_type     | "TYPE"     | true              | false
  observer      | "OBSCODE"  | true              | true
  software      | "SOFTWARE" | true              | false
  delimiter     | "DELIM"    | true              | false
  date_format   | "DATE"     | true              | true
  detector      | "OBSTYPE"  | false             | false
}

table expected_value(parameter: Parameter) -> Str {
  :file_type   => "EXTENDED"
  :observer    => "an observer code of letters and digits"
  :software    => "the software's name and version"
  :delimiter   => "the word comma or tab, or one visible ASCII character other than #"
  :date_format => "JD, HJD or EXCEL"
  :detector    => "CCD, DSLR or PEP"
}

// Why a parameter's value was refused.
type Refusal = invalid | used_in_magnitudes

// What the lines so far have declared. A value that's missing or was refused is none.
pub type Header {
  pub readonly observer: Text? = none,
  pub readonly delimiter: Ascii? = none,
  pub readonly date_format: DateFormat? = none,
  given: Set<Parameter> = Set(),
}

pub fn Header.new() -> Header {
  claim result.is_empty()

  Header {}
}

// `text` is the line without its #.
pub fn Header.read_line(edit self, text: Str, is_among_rows: Bool) -> List<Problem> {
  claim has_error(result) == not is_valid_line(text)
  claim @follows(old self, text)

  // A delimiter or a date format is never refused without an error.
  claim if (old self).has_no_refusal() and not has_error(result) { @has_no_refusal() }

  (before, some(after)) = text.cut('=') else return []
  (key, value) = (before.trim_end(), after.trim())
  parameter = parameter_named(key) else return unknown_key_problems(key)

  var problems = List<Problem>()
  if @declare(parameter, value) is some(refusal) {
    problems.push(refusal.problem(parameter, value))
  }

  if not parameter.may_change and (is_among_rows or @given.has(parameter)) {
    problems.push(warning("#{parameter.key} should be given once, before the first row"))
  }

  @given.add(parameter)
  problems
}

// Returns an error for each required parameter that hasn't been given.
pub fn Header.missing_parameters(self) -> List<Problem> {
  claim has_error(result) == not @is_complete()
  claim if @is_complete() { result.is_empty() }

  missing = Parameter.all.filter(parameter => parameter.is_required and not @given.has(parameter))
  missing.map(parameter => error("a #{parameter.key}= line is needed before the first row"))
}

fn parameter_named(key: Str) -> Parameter? {
  Parameter.all.first_where(parameter => key.equals_no_case_ascii(parameter.key))
}

// A comment may have an = in it, but one word right after the # could be a mistyped parameter.
fn unknown_key_problems(key: Str) -> List<Problem> {
  if not is_word(key) { return [] }
  [warning("{quoted(key)} isn't a known parameter, so the line is taken as a comment")]
}

fn is_word(text: Str) -> Bool {
  first = text.get(0) else return false
  first.is_letter() and text.bytes.all(byte => byte.is_letter() or byte is '0'..='9' | '_' | '-')
}

fn Header.declare(edit self, parameter: Parameter, value: Str) -> Refusal? {
  match parameter {
    :file_type => invalid_unless(value.equals_no_case_ascii("EXTENDED"))
    :observer => {
      @observer = if is_observer_code(value) { value } else { none }
      invalid_unless(@observer is not none)
    }
    :software => invalid_unless(not value.is_empty())
    :detector => invalid_unless(value.upper_ascii() is "CCD" | "DSLR" | "PEP")
    :delimiter => {
      declaration = delimiter.parse(value)
      @delimiter = declaration.separator()
      match declaration {
        :accepted(_) => none
        :used_in_magnitudes => :used_in_magnitudes
        :invalid => :invalid
      }
    }
    :date_format => {
      @date_format = DateFormat.from_name(value.lower_ascii())
      invalid_unless(@date_format is not none)
    }
  }
}

fn invalid_unless(is_valid: Bool) -> Refusal? {
  if is_valid { none } else { :invalid }
}

fn Refusal.problem(self, parameter: Parameter, value: Str) -> Problem {
  match self {
    :invalid => error("#{parameter.key} must be {expected_value(parameter)}, not {quoted(value)}")
    :used_in_magnitudes =>
      error("#{parameter.key} can't be {quoted(value)}, since magnitudes are written with it")
  }
}

fn is_observer_code(text: Str) -> Bool {
  not text.is_empty() and text.bytes.all(byte => byte.is_letter() or byte.is_digit())
}

// The rules again, for the claims. These are kept apart from the code above on purpose, and spell
// out the keys for themselves. `text` is a line without its #.
spec fn value_of(text: Str, key: Str) -> Str? {
  (before, after) = text.cut('=')
  value = after else return none
  if before.trim_end().equals_no_case_ascii(key) { value.trim() } else { none }
}

pub spec fn is_valid_line(text: Str) -> Bool {
  opaque
  if value_of(text, "TYPE") is some(value) {
    value.equals_no_case_ascii("EXTENDED")
  } else if value_of(text, "OBSCODE") is some(value) {
    value != "" and every byte in value.bytes { byte is 'a'..='z' | 'A'..='Z' | '0'..='9' }
  } else if value_of(text, "SOFTWARE") is some(value) {
    value != ""
  } else if value_of(text, "DELIM") is some(value) {
    delimiter.parse(value) is :accepted(_)
  } else if value_of(text, "DATE") is some(value) {
    date_format_named(value) is not none
  } else if value_of(text, "OBSTYPE") is some(value) {
    value.upper_ascii() is "CCD" | "DSLR" | "PEP"
  } else {
    true
  }
}

spec fn date_format_named(value: Str) -> DateFormat? {
  match value.lower_ascii() {
    "jd" => :jd
    "hjd" => :hjd
    "excel" => :excel
    else => none
  }
}

// Whether this is what `before` becomes after a line. Only a parameter's own line gives it, and
// that always replaces the value before.
pub spec fn Header.follows(self, before: Header, text: Str) -> Bool {
  declared_delimiter = value_of(text, "DELIM")
  declared_format = value_of(text, "DATE")
  @delimiter
      == (if declared_delimiter is some(value) {
        delimiter.parse(value).separator()
      } else {
        before.delimiter
      })
    and @date_format
      == (if declared_format is some(value) {
        date_format_named(value)
      } else {
        before.date_format
      })
    and @given.has(:delimiter) == (before.given.has(:delimiter) or declared_delimiter is not none)
    and @given.has(:date_format) == (before.given.has(:date_format) or declared_format is not none)
    and @given.has(:file_type)
      == (before.given.has(:file_type) or value_of(text, "TYPE") is not none)
    and @given.has(:observer)
      == (before.given.has(:observer) or value_of(text, "OBSCODE") is not none)
    and @given.has(:software)
      == (before.given.has(:software) or value_of(text, "SOFTWARE") is not none)
}

pub spec fn Header.is_empty(self) -> Bool {
  @delimiter is none and @date_format is none and @given.is_empty()
}

pub spec fn Header.is_complete(self) -> Bool {
  @given.has(:file_type)
    and @given.has(:observer)
    and @given.has(:software)
    and @given.has(:delimiter)
    and @given.has(:date_format)
}

pub spec fn Header.has_no_refusal(self) -> Bool {
  (@delimiter is not none or not @given.has(:delimiter))
    and (@date_format is not none or not @given.has(:date_format))
}
