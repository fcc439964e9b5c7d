// A row's reference stars: the comparison star that its magnitude was derived from (CNAME and
// CMAG), and the check star that confirms it (KNAME and KMAG).
import unicode
import ./names { is_name, is_valid_name }
import ./number
import ./problem { Problem, error, has_error, quoted, warning }
import ./row { Field, Row, is_absent, is_left_out }

pub type Method = ensemble | single_star

// What a CNAME or a KNAME stands for. Only another star is of any use: a name such as ENSEMBLE 5 is
// a group's, and a star can't be measured against itself or confirm itself.
type Named = another_star | the_variable | a_group | nothing

// CMAG and KMAG may be instrumental, so their range is wider than MAG's. Further from zero than
// this is what a program writes when it can't measure a star, such as 99.999 or -99.
const max_likely_magnitude = 50.0

pub fn method_of(row: Row) -> Method {
  if row.get(:comparison_name).equals_no_case_ascii("ENSEMBLE") { :ensemble } else { :single_star }
}

pub fn problems(row: Row) -> List<Problem> {
  claim has_error(result) == not follows_its_method(row)

  // No way of writing ENSEMBLE gets a row around the ensemble rules.
  claim if mentions_ensemble(row.fields[7].trim()) and not has_error(result) {
    keeps_ensemble_rules(row)
  }

  // A row never passes with the variable as its comparison star, or as its ensemble's check star.
  spec is_ensemble = row.fields[7].trim().equals_no_case_ascii("ENSEMBLE")
  claim if not has_error(result) {
    not unicode.equals_no_case(
      row.fields[if is_ensemble { 9 } else { 7 }].trim(),
      row.fields[0].trim(),
    )
  }

  // Nor with an ensemble as its own check star.
  claim if is_ensemble and not has_error(result) { not mentions_ensemble(row.fields[9].trim()) }

  match method_of(row) {
    :ensemble => ensemble_problems(row)
    :single_star => single_star_problems(row)
  }
}

fn ensemble_problems(row: Row) -> List<Problem> {
  var found = List<Problem>()
  comparison_magnitude = row.get(:comparison_magnitude)
  if not is_absent(comparison_magnitude) {
    found.push(error("CMAG must be na in an ensemble row, not {quoted(comparison_magnitude)}"))
  }

  name = row.get(:check_name)
  match named_by(row, :check_name) {
    :a_group | :nothing =>
      found.push(error("KNAME must name a check star in an ensemble row, not {quoted(name)}"))
    :the_variable => found.push(error(self_reference(:check_name, name)))
    :another_star => {}
  }

  if is_absent(row.get(:check_magnitude)) {
    found.push(error("KMAG must give the check star's magnitude in an ensemble row"))
  }

  if row.get(:magnitude_type).equals_no_case_ascii("DIF") {
    found.push(warning("MTYPE DIF is relative to one comparison star, but CNAME is ENSEMBLE"))
  }

  found + star_magnitude_problems(row, :check_magnitude)
}

fn single_star_problems(row: Row) -> List<Problem> {
  var found = List<Problem>()
  if comparison_star_problem(row) is some(problem) { found.push(problem) }
  found += star_magnitude_problems(row, :comparison_magnitude)
  if check_star_doubt(row) is some(doubt) { found.push(warning(doubt)) }
  found + star_magnitude_problems(row, :check_magnitude)
}

fn comparison_star_problem(row: Row) -> Problem? {
  name = row.get(:comparison_name)
  match named_by(row, :comparison_name) {
    :a_group => error("CNAME must be the word ENSEMBLE alone, not {quoted(name)}")
    :nothing => error("CNAME must name the comparison star or say ENSEMBLE, not {quoted(name)}")
    :the_variable => error(self_reference(:comparison_name, name))
    :another_star if is_absent(row.get(:comparison_magnitude)) =>
      warning("CMAG gives no magnitude for comparison star {quoted(name)}")
    :another_star => none
  }
}

// A single-star row can do without a check star, so these are only doubts.
fn check_star_doubt(row: Row) -> Text? {
  name = row.get(:check_name)
  match named_by(row, :check_name) {
    :a_group | :nothing => "KNAME names no check star, so nothing confirms this magnitude"
    :the_variable => self_reference(:check_name, name)
    :another_star if is_comparison_name(row, name) =>
      "KNAME and CNAME are both {quoted(name)}, but the check star must be a separate star"
    :another_star if is_absent(row.get(:check_magnitude)) =>
      "KMAG gives no magnitude for check star {quoted(name)}"
    :another_star => none
  }
}

// Whether KNAME names a third star, beside the variable and what it was compared with.
pub fn has_own_check_star(row: Row) -> Bool {
  named_by(row, :check_name) is :another_star and not is_comparison_name(row, row.get(:check_name))
}

fn named_by(row: Row, field: Field) -> Named {
  name = row.get(field)
  if contains_ensemble(name) {
    :a_group
  } else if not is_name(name) {
    :nothing
  } else if unicode.equals_no_case(name, row.get(:star)) {
    :the_variable
  } else {
    :another_star
  }
}

fn is_comparison_name(row: Row, name: Str) -> Bool {
  name.equals_no_case_ascii(row.get(:comparison_name))
}

// A chart's label or an AUID has no E, and so needn't be copied in lower case.
fn contains_ensemble(text: Str) -> Bool {
  claim result == mentions_ensemble(text)

  (text.has('e') or text.has('E')) and text.lower_ascii().contains("ensemble")
}

fn self_reference(field: Field, name: Str) -> Text {
  "{field.heading} {quoted(name)} is the variable star itself"
}

fn star_magnitude_problems(row: Row, field: Field) -> List<Problem> {
  text = row.get(field)
  if is_absent(text) { return [] }
  value =
    number.parse(text) else return [error("{field.heading} must be a number, not {quoted(text)}")]
  if not is_stand_in(value) { return [] }
  [warning("{field.heading} {quoted(text)} looks like a stand-in for a failed measurement")]
}

pub fn is_stand_in(value: F64) -> Bool { value.abs() > max_likely_magnitude }

// The rules again, for the claims. These are kept apart from the code above on purpose, and find
// the fields by their positions in the format.
pub spec fn follows_its_method(row: Row) -> Bool {
  comparison_name = row.fields[7].trim()
  comparison_magnitude = row.fields[8].trim()
  check_magnitude = row.fields[10].trim()
  if comparison_name.equals_no_case_ascii("ENSEMBLE") {
    keeps_ensemble_rules(row)
  } else {
    names_another_star(row, comparison_name)
      and (is_left_out(comparison_magnitude) or is_number(comparison_magnitude))
      and (is_left_out(check_magnitude) or is_number(check_magnitude))
  }
}

spec fn keeps_ensemble_rules(row: Row) -> Bool {
  is_left_out(row.fields[8].trim())
    and names_another_star(row, row.fields[9].trim())
    and is_number(row.fields[10].trim())
}

spec fn names_another_star(row: Row, text: Str) -> Bool {
  is_valid_name(text)
    and not mentions_ensemble(text)
    and not unicode.equals_no_case(text, row.fields[0].trim())
}

spec fn mentions_ensemble(text: Str) -> Bool { text.lower_ascii().contains("ensemble") }

spec fn is_number(text: Str) -> Bool { not is_left_out(text) and number.parse(text) is not none }
