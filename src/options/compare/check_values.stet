// Works out the figure by which a series' rows are compared.
import ../../number { Thousandths }
import ../../reference_stars { has_own_check_star, is_stand_in, method_of }
import ../../row { Field, Row }

// How bright the check star came out, which should be the same in each frame.
pub type CheckValue = Thousandths where -100 <= it <= 100
type StarMagnitude = Thousandths where -50 <= it <= 50

// `row` has no error. A single-star row's magnitudes may be instrumental, so only their difference
// says anything.
pub fn check_value(row: Row) -> CheckValue? {
  if not has_own_check_star(row) { return none }
  check_magnitude = try star_magnitude(row, :check_magnitude)
  match method_of(row) {
    :ensemble => check_magnitude
    :single_star => check_magnitude - try star_magnitude(row, :comparison_magnitude)
  }
}

fn star_magnitude(row: Row, field: Field) -> StarMagnitude? {
  text = row.get(field)
  if is_stand_in(try number.parse(text)) { return none }
  value = number.rounded(text) else panic("a likely magnitude is small")
  StarMagnitude.of(value) else panic("a likely magnitude is still one when it's rounded")
}
