// The brightest and faintest of one star's rows in one filter.
import ./magnitude { LikelyValue }

// What one line says of the star's brightness.
pub data Point { line: Int, value: LikelyValue, is_limit: Bool }

// The title has the names as the first row wrote them.
pub type Range {
  title: Text,
  pub readonly rows: Size,
  pub readonly brightest: Point,
  pub readonly faintest: Point,
}
  // The brightest is never fainter than the faintest.
  claim @brightest.value <= @faintest.value

  // Both were measured.
  claim not @brightest.is_limit and not @faintest.is_limit

pub fn Range.new(take title: Text, first: Point) -> Range {
  Range { title, rows: 1, brightest: first, faintest: first }
}

// Of equal points, the earlier one stays.
pub fn Range.add(edit self, point: Point) {
  // A limit never changes the brightest or the faintest, and so never the span.
  claim if point.is_limit { @brightest == old @brightest and @faintest == old @faintest }

  // No row is left outside its range.
  claim @brightest.value.units == min(old @brightest.value.units, point.value.units)
  claim @faintest.value.units == max(old @faintest.value.units, point.value.units)

  @rows += 1
  if point.value < @brightest.value { @brightest = point }
  if point.value > @faintest.value { @faintest = point }
}

pub fn Range.describe(self) -> Text {
  // Each end is shown with its own line, and a limit as a limit.
  spec bright = "{if @brightest.is_limit { "<" } else { "" }}{@brightest.value}"
  spec faint = "{if @faintest.is_limit { "<" } else { "" }}{@faintest.value}"
  claim result.starts_with(
    "range of {@title}: {@rows.with_noun("row")}, "
      + "brightest {bright} on line {@brightest.line}, faintest {faint} on line {@faintest.line},"
  )

  ends = "brightest {@brightest.describe()}, faintest {@faintest.describe()}"
  "range of {@title}: {@rows.with_noun("row")}, {ends}, span {@describe_span()}"
}

// The star may have been any amount fainter than a limit, so only two measurements give a span.
fn Range.describe_span(self) -> Text {
  if @brightest.is_limit { return "unknown" }
  difference = @faintest.value - @brightest.value
  if @faintest.is_limit { "at least {difference}" } else { "{difference}" }
}

fn Point.describe(self) -> Text {
  mark = if @is_limit { "<" } else { "" }
  "{mark}{@value} on line {@line}"
}
