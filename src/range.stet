// The brightest and faintest of one star's rows in one filter.
import ./magnitude { LikelyValue }

// What one line says of the star's brightness.
pub data Point { line: Int, value: LikelyValue, is_limit: Bool }

// The title has the names as the first row wrote them.
pub type Range {
  title: Text,
  pub readonly rows: Size,
  pub readonly brightest: Point,
  pub readonly faintest: Point,
}

pub fn Range.new(take title: Text, first: Point) -> Range {
  Range { title, rows: 1, brightest: first, faintest: first }
}

// Of equal points, the earlier one stays.
pub fn Range.add(edit self, point: Point) {
  @rows += 1
  if point.value < @brightest.value { @brightest = point }
  if point.value > @faintest.value { @faintest = point }
}

pub fn Range.describe(self) -> Text {
  ends = "brightest {@brightest.describe()}, faintest {@faintest.describe()}"
  "range of {@title}: {@rows.with_noun("row")}, {ends}, span {@describe_span()}"
}

// The star may have been any amount fainter than a limit, so only two measurements give a span.
fn Range.describe_span(self) -> Text {
  if @brightest.is_limit { return "unknown" }
  difference = @faintest.value - @brightest.value
  if @faintest.is_limit { "at least {difference}" } else { "{difference}" }
}

fn Point.describe(self) -> Text {
  mark = if @is_limit { "<" } else { "" }
  "{mark}{@value} on line {@line}"
}
