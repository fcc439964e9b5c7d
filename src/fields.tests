import ./helpers { good_row, severities }
import ./problem { Severity }

// Judges a good row that has had one field replaced.
fn judged(field: Field, text: Str, notes: Str = "na") -> List<Severity> {
  var fields = good_row.split(',').list()
  fields[Int(Field.notes)] = notes
  fields[Int(field)] = text
  line = fields.join(",")
  severities(problems(Row.split(line, ',')))
}

test "valid values are accepted" {
  expect judged(:star, each("000-BCP-220", "2138+43")).is_empty()
  expect judged(:uncertainty, each("na", "1.0")).is_empty()
  expect judged(:filter, each("U", "cv", "SZ", "STU", "HAC")).is_empty()
  expect judged(:filter, "O", notes: "OIII 3 nm").is_empty()
  expect judged(:transformed, "yes").is_empty()
  expect judged(:magnitude_type, "DIF").is_empty()
  expect judged(:airmass, each("NA", "1", "40")).is_empty()
}

test "a required field can't be left out" {
  expect judged(each(:star, :filter, :transformed, :magnitude_type), each("", "na")) == [:error]
}

test "a value of the wrong kind is an error" {
  expect judged(each(:uncertainty, :transformed, :magnitude_type, :airmass), "x") == [:error]
  expect judged(:uncertainty, "-0.01") == [:error]
}

test "a doubtful value is a warning" {
  expect judged(:uncertainty, each("0.000", "1.001")) == [:warning]
  expect judged(:filter, each("Green", "O")) == [:warning]
  expect judged(:magnitude_type, "ABS") == [:warning]
  expect judged(:airmass, each("0.99", "40.1")) == [:warning]
  expect judged(:chart, each("", "na")) == [:warning]
}

test "an optional field should say na when it's empty" {
  expect judged(each(:uncertainty, :comparison_magnitude, :airmass, :group, :notes), "")
    == [:warning]
}

test "a field that's too long is a warning" {
  (field, limit) = each((Field.star, 30), (Field.chart, 20), (Field.magnitude, 8), (Field.group, 5))
  expect judged(field, "1".repeat(limit)).is_empty()
  expect judged(field, "1".repeat(limit + 1)) == [:warning]
  expect judged(:notes, "x".repeat(5000)).is_empty()
}
