// The brightest and faintest of one star's measurements in one filter, and its limits.
import ../../magnitude { Kind, LikelyValue }

// The number in one line's MAG.
pub data Point { line: Int, value: LikelyValue }

// How many points there were, and their ends. A lower value is brighter.
pub type Extent {
  pub readonly count: Size,
  pub readonly lowest: Point,
  pub readonly highest: Point,
}
  // The brightest is never fainter than the faintest.
  claim @lowest.value <= @highest.value

// The title has the names as the first row wrote them. The star may have been any amount fainter
// than a limit, so limits are kept apart.
pub type Range { title: Text, pub readonly measurements: Extent?, pub readonly limits: Extent? }

pub fn Range.new(take title: Text, kind: Kind, first: Point) -> Range {
  var range = Range { title, measurements: none, limits: none }
  range.add(kind, first)
  range
}

pub fn Range.add(edit self, kind: Kind, point: Point) {
  // A limit never changes the brightest or the faintest, and so never the span.
  claim if kind is :limit { @measurements == old @measurements } else { @limits == old @limits }

  // No row is left outside its range.
  claim (if kind is :limit { @limits } else { @measurements }) is some(ends)
    and ends.lowest.value <= point.value <= ends.highest.value

  edit own_kind = if kind is :limit { @limits } else { @measurements }
  if edit own_kind is some(extent) {
    extent.add(point)
  } else {
    own_kind = Extent { count: 1, lowest: point, highest: point }
  }
}

// Of equal points, the earlier one stays.
fn Extent.add(edit self, point: Point) {
  claim @lowest.value.units == min(old @lowest.value.units, point.value.units)
  claim @highest.value.units == max(old @highest.value.units, point.value.units)

  @count += 1
  if point.value < @lowest.value { @lowest = point }
  if point.value > @highest.value { @highest = point }
}

pub fn Range.describe(self) -> Text {
  // Each end is shown with its own line, and a limit as a limit.
  claim if @measurements is some(ends) {
    result.starts_with(
      "range of {@title}: {ends.count.with_noun("row")}, "
        + "brightest {ends.lowest.value} on line {ends.lowest.line}, "
        + "faintest {ends.highest.value} on line {ends.highest.line}, "
        + "span {ends.highest.value - ends.lowest.value}"
    )
  } else {
    result.starts_with("range of {@title}: no measurements")
  }

  claim if @limits is some(ends) {
    result.ends_with(
      "{ends.count.with_noun("limit")}, from <{ends.lowest.value} on line {ends.lowest.line} "
        + "to <{ends.highest.value} on line {ends.highest.line}"
    )
  }

  measured = if @measurements is some(ends) { ends.as_measurements() } else { "no measurements" }
  limits = @limits else return "range of {@title}: {measured}"
  also = if @measurements is none { "" } else { "also " }
  "range of {@title}: {measured}; {also}{limits.as_limits()}"
}

fn Extent.as_measurements(self) -> Text {
  ends = "brightest {@lowest.describe()}, faintest {@highest.describe()}"
  "{@count.with_noun("row")}, {ends}, span {@highest.value - @lowest.value}"
}

fn Extent.as_limits(self) -> Text {
  "{@count.with_noun("limit")}, from <{@lowest.describe()} to <{@highest.describe()}"
}

fn Point.describe(self) -> Text { "{@value} on line {@line}" }
