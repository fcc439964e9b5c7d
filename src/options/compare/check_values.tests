import ../../helpers { row_of }

fn check_value_with(stars: Str) -> CheckValue? {
  line = row_of(stars: stars)
  check_value(Row.split(line, ',') catch _ { panic("the row has 15 fields") })
}

test check_value_with {
  "ENSEMBLE,na,110,11.0905"                => 11.091
  "105,10.593,110,11.090"                  => 0.497
  "105,-8.200,110,-8.700"                  => -0.500
  "105,10.0004,110,11.0005"                => 1.001
  "105,-7.0005,110,-7.001"                 => 0.000
  "105,-50,110,50.00000000000000000000001" => 100.000
  "105,49.9995,110,-50.0"                  => -100.000
}

test "a row has no check value if a magnitude that it needs is missing or a stand-in" {
  text = each("na", "", "99.999", "-99", "50.0004", "99999999999999999999999")
  expect check_value_with(each("105,{text},110,11.090", "105,10.593,110,{text}")) is none
  expect check_value_with("ENSEMBLE,na,110,{each("99.999", "-50.0004")}") is none
}

test "a row has no check value without a check star of its own" {
  expect check_value_with("a5,10.593,{each("na", "", "#REF!", "ss cyg", "A5")},11.090") is none
}
