// A model of which lines get errors. Reports are built from these choices, and judged by the
// spec's words alone.
import server/scenarios
import ../helpers { header_text }
import ../main { run }

with scenarios

table Separator | declared: Str | text: Str {
  comma         | ","           | ","
  comma_word    | "comma"       | ","
  semicolon     | ";"           | ";"
  bar           | "|"           | "|"
  tab           | "tab"         | "\t"
}

table Brightness | text: Str {
  measured       | "11.235"
  limit          | "<14.5"
  garbled        | "bright"
}

table Reference | text: Str {
  ensemble      | "ENSEMBLE"
  star          | "105"
  missing       | "na"
}

data ModelRow {
  brightness: Brightness,
  reference: Reference,
  has_comparison_magnitude: Bool,
  has_check_star: Bool,
  follows_comment: Bool,
  own_separator: Separator?,
}

type ModelRows = List<ModelRow> where it.size > 0

fn ModelRow.written(self, separator: Separator) -> Text {
  comparison = "{@reference.text},{if @has_comparison_magnitude { "10.593" } else { "na" }}"
  check = if @has_check_star { "110,11.090" } else { "na,na" }
  line = "SS CYG,2450702.1,{@brightness.text},na,V,NO,STD,{comparison},{check},na,na,X1,na"
  line.replace(",", separator.text)
}

fn ModelRow.is_valid(self) -> Bool {
  if @brightness is :garbled { return false }
  match @reference {
    :ensemble => @has_check_star and not @has_comparison_magnitude
    :star => true
    :missing => false
  }
}

fn lines_with_errors(output: Str) -> List<Text> {
  var places =
    output.lines().filter(line => line.contains(": error: ")).map(line => "{line.cut(':').0}")
  places.dedup()
  places
}

test "mixed reports match the model" (declared: Separator, rows: ModelRows) {
  var report = header_text(declared.declared)
  var bad_lines = List<Text>()
  var measurements = 0
  var limits = 0
  for row in rows {
    separator = row.own_separator else declared
    if row.follows_comment { report.add("# clouds\n") }
    report.add("{row.written(separator)}\n")
    splits = separator.text == declared.text
    if not (splits and row.is_valid()) { bad_lines.push("line {report.count("\n")}") }
    if splits and row.brightness is :measured { measurements += 1 }
    if splits and row.brightness is :limit { limits += 1 }
  }

  outcome = run("", report)
  expect lines_with_errors(outcome.stdout) == bad_lines
  expect outcome.exit_code == if bad_lines.is_empty() { 0 } else { 1 }
  expect outcome.stdout.contains(": {measurements} measurement")
  expect outcome.stdout.contains(", {limits} fainter-than limit")
}
