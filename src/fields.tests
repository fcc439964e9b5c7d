import ./helpers { row_of, row_with, severities }
import ./problem { Severity }

// Judges a good row that has had one field replaced.
fn field_severities(field: Field, text: Str, notes: Str = "na") -> List<Severity> {
  line = row_with(field, text, base: row_of(notes: notes))
  severities(problems(Row.split(line, ',')))
}

test "valid values are accepted" {
  expect field_severities(:star, each("000-BCP-220", "2138+43")).is_empty()
  expect field_severities(:uncertainty, each("na", "1.0")).is_empty()
  expect field_severities(:filter, each("U", "cv", "SZ", "STU", "HAC")).is_empty()
  expect field_severities(:filter, "O", notes: "OIII 3 nm").is_empty()
  expect field_severities(:transformed, "yes").is_empty()
  expect field_severities(:magnitude_type, "DIF").is_empty()
  expect field_severities(:airmass, each("NA", "1", "40")).is_empty()
}

test "a required field can't be left out" {
  expect field_severities(each(:star, :filter, :transformed, :magnitude_type), each("", "na"))
    == [:error]
}

test "a placeholder doesn't stand in for the star, the filter or the chart" {
  text = each("nan", "None", "N/A", "--", `""`)
  expect field_severities(each(:star, :filter), text) == [:error]
  expect field_severities(:chart, text) == [:warning]
}

test "a value of the wrong kind is an error" {
  expect field_severities(each(:uncertainty, :transformed, :magnitude_type, :airmass), "x")
    == [:error]
  expect field_severities(:uncertainty, "-0.01") == [:error]
}

test "a doubtful value is a warning" {
  expect field_severities(:uncertainty, each("0.000", "1.001")) == [:warning]
  expect field_severities(:filter, each("Green", "O")) == [:warning]
  expect field_severities(:magnitude_type, "ABS") == [:warning]
  expect field_severities(:airmass, each("0.99", "40.1")) == [:warning]
  expect field_severities(:chart, each("", "na")) == [:warning]
}

test "an optional field should say na when it's empty" {
  expect field_severities(each(:uncertainty, :comparison_magnitude, :airmass, :group, :notes), "")
    == [:warning]
}

test "a field that's too long is a warning" {
  (field, limit) = each((Field.star, 30), (Field.chart, 20), (Field.magnitude, 8), (Field.group, 5))
  expect field_severities(field, "1".repeat(limit)).is_empty()
  expect field_severities(field, "1".repeat(limit + 1)) == [:warning]
  expect field_severities(:notes, "x".repeat(5000)).is_empty()
}

// The warnings about how one field is written, whatever its value means.
fn form_warning(field: Field, text: Str) -> Text? { form_problem(field, text)?.message }

test "each field has the length limit that NOTES.md gives" {
  limits = [30, 0, 8, 6, 0, 0, 0, 20, 8, 20, 8, 7, 5, 20, 0]  // 0 is for no limit.
  headings = "NAME DATE MAG MERR FILT TRANS MTYPE CNAME CMAG KNAME KMAG AMASS GROUP CHART NOTES"
  for at, heading in headings.words().list() {
    (field, limit) = (Field.all[at], limits[at])
    expect form_warning(field, "é".repeat(if limit == 0 { 5000 } else { limit })) is none
    if limit > 0 {
      text = "1".repeat(limit + 1)
      expect form_warning(field, text) == "{heading} \"{text}\" is longer than {limit} characters"
    }
  }
}

test "only the optional fields are told to say na" {
  optional = Field.all.filter(field => form_warning(field, "") is not none)
  expect optional.map(field => field.heading).join(" ")
    == "MERR CMAG KNAME KMAG AMASS GROUP CHART NOTES"
}

test "the usual filter codes are known" {
  codes = "U B V R I J H K TB TG TR CV CR SU SG SR SI SZ STU STV STB STY STHBW STHBN MA MB MI ZS Y"
  for code in "{codes} HA HAC".words() { expect field_severities(:filter, code).is_empty() }
}
