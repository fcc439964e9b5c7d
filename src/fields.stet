// The rules for the fields that stand alone, and for how any field is written.
import ./names { is_name, is_valid_name }
import ./number
import ./problem { Problem, error, has_error, quoted, warning }
import ./row { Field, Row, is_absent, is_left_out }

const known_filters: List<Text> = """
  U B V R I J H K TB TG TR CV CR SU SG SR SI SZ
  STU STV STB STY STHBW STHBN MA MB MI ZS Y HA HAC O
  """.words()
  .map(code => "{code}")

table max_chars(field: Field) -> Int? {
  :star                                     => 30
  :comparison_name or :check_name or :chart => 20
  :magnitude or :comparison_magnitude or :check_magnitude => 8
  :airmass                                  => 7
  :uncertainty                              => 6
  :group                                    => 5
  :date or :filter or :transformed or :magnitude_type or :notes => none
}

pub fn problems(row: Row) -> List<Problem> {
  claim has_error(result) == not are_valid(row)

  Field.all.filter_map(field => value_problem(row, field) else form_problem(field, row.get(field)))
}

fn value_problem(row: Row, field: Field) -> Problem? {
  claim (result?.severity == :error) == not is_valid_at(row, Int(field))

  text = row.get(field)
  match field {
    :star => if is_name(text) { none } else { error("NAME must identify the variable star") }
    :uncertainty => uncertainty_problem(text)
    :filter => filter_problem(text, notes: row.get(:notes))
    :transformed => transformed_problem(text)
    :magnitude_type => magnitude_type_problem(text)
    :airmass => airmass_problem(text)
    :chart => if is_name(text) { none } else { warning("CHART should identify the sequence") }
    :group | :notes => none

    // The modules date, magnitude and reference_stars judge these.
    :date | :magnitude => none
    :comparison_name | :comparison_magnitude | :check_name | :check_magnitude => none
  }
}

fn form_problem(field: Field, text: Str) -> Problem? {
  if text.is_empty() and field.may_be_na {
    warning("{field.heading} is empty; the format writes na for no value")
  } else if max_chars(field) is some(limit) and text.char_count() > limit {
    warning("{field.heading} {quoted(text)} is longer than {limit} characters")
  } else {
    none
  }
}

fn uncertainty_problem(text: Str) -> Problem? {
  if is_absent(text) { return none }
  value = number.parse(text) else return error("MERR must be a number or na, not {quoted(text)}")
  if value < 0.0 {
    error("MERR {quoted(text)} is negative")
  } else if value == 0.0 {
    warning("MERR is zero; write na if the uncertainty isn't known")
  } else if value > 1.0 {
    warning("MERR {quoted(text)} is more than a whole magnitude")
  } else {
    none
  }
}

fn filter_problem(text: Str, notes: Str) -> Problem? {
  code = text.upper_ascii()
  if not is_name(text) {
    error("FILT must name a filter, such as V, or CV for unfiltered")
  } else if not known_filters.has(code) {
    warning("FILT {quoted(text)} isn't a filter code that this checker knows")
  } else if code == "O" and is_absent(notes) {
    warning("FILT is O for another filter, so NOTES should describe it")
  } else {
    none
  }
}

fn transformed_problem(text: Str) -> Problem? {
  match text.upper_ascii() {
    "YES" | "NO" => none
    else => error("TRANS must be YES or NO, not {quoted(text)}")
  }
}

fn magnitude_type_problem(text: Str) -> Problem? {
  match text.upper_ascii() {
    "STD" | "DIF" => none
    "ABS" => warning("MTYPE ABS is an old name for STD")
    else => error("MTYPE must be STD or DIF, not {quoted(text)}")
  }
}

// The airmass is 1 overhead, and about 40 at the horizon.
fn airmass_problem(text: Str) -> Problem? {
  if is_absent(text) { return none }
  value = number.parse(text) else return error("AMASS must be a number or na, not {quoted(text)}")
  if 1.0 <= value <= 40.0 { return none }
  warning("AMASS {quoted(text)} is outside the likely range of 1 to 40")
}

// The rules again, for the claims. These are kept apart from the code above on purpose, and find
// the fields by their positions in the format.
pub spec fn are_valid(row: Row) -> Bool {
  every position in 0..15 { is_valid_at(row, position) }
}

spec fn is_valid_at(row: Row, position: Int) -> Bool {
  opaque
  written = row.fields.get(position) else return false
  text = written.trim()
  match position {
    0 | 4 => is_valid_name(text)  // NAME and FILT
    3 => is_left_out(text) or (number.parse(text) is some(value) and not value < 0.0)  // MERR
    5 => text.upper_ascii() is "YES" | "NO"  // TRANS
    6 => text.upper_ascii() is "STD" | "DIF" | "ABS"  // MTYPE
    11 => is_left_out(text) or number.parse(text) is not none  // AMASS
    else => true
  }
}
