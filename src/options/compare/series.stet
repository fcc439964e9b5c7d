// Groups the rows whose check values can be compared, and says how steady each group is.
import ../../problem { Finding, quoted }
import ../../reference_stars
import ../../row { Row }
import ../keys { ReferenceNames, ObserverStarFilter }
import ./check_values { CheckValue }
import ./spread { Spread }

pub data SeriesKey { observed: ObserverStarFilter, stars: ReferenceNames }
pub data Sample { line: Int, value: CheckValue }

// The title has the names as the first row wrote them.
pub type Series { title: Text, pub readonly samples: List<Sample> } where samples.size > 0

// The series are in the order of their first lines.
pub type AllSeries { pub readonly by_key: Map<SeriesKey, Series> }

pub fn AllSeries.new() -> AllSeries { AllSeries { by_key: Map() } }

pub fn AllSeries.add(edit self, take key: SeriesKey, row: Row, sample: Sample) {
  // The sample goes at the end of its own series, and into no other.
  claim every other: SeriesKey {
    @samples_of(other)
      == (old self).samples_of(other) + if other == old key { [sample] } else { [] }
  }

  if edit @by_key.get(key) is some(series) {
    series.samples.push(sample)
  } else {
    @by_key[key] = Series { title: title_of(row), samples: [sample] }
  }
}

fn title_of(row: Row) -> Text {
  reference = match reference_stars.method_of(row) {
    :ensemble => "an ensemble"
    :single_star => quoted(row.get(:comparison_name))
  }

  (star, filter) = (quoted(row.get(:star)), quoted(row.get(:filter)))
  "{star} in {filter}, check star {quoted(row.get(:check_name))} against {reference}"
}

pub data Review { outliers: List<Finding>, wide_scatter: Finding?, summary: Text? }

pub fn Series.review(self) -> Review {
  // Fewer than half of a series' rows are ever called outliers.
  claim result.outliers.size * 2 < @samples.size

  spread = Spread.of(@samples.map(sample => sample.value))
  outliers = @samples.filter(sample => spread.is_outlier(sample.value))
  Review {
    outliers: outliers.map(sample => @outlier(sample, spread)),
    wide_scatter: @wide_scatter(spread),
    summary: @summary(spread),
  }
}

fn Series.outlier(self, sample: Sample, spread: Spread) -> Finding {
  side = if sample.value > spread.median { "fainter" } else { "brighter" }
  distance = spread.distance_to(sample.value)
  Finding(sample.line, "the check star is {distance} {side} than usual in the {@name()}")
}

fn Series.wide_scatter(self, spread: Spread) -> Finding? {
  if not spread.is_wide() { return none }
  Finding(@samples[0].line, "the check star scatters by {spread.scatter} in the {@name()}")
}

// Returns none for a single row, which has nothing to be compared with.
fn Series.summary(self, spread: Spread) -> Text? {
  if @samples.size < 2 { return none }
  figures = "{@samples.size.with_noun("row")}, median {spread.median}, scatter {spread.scatter}"
  "{@name()}: {@title}: {figures}"
}

fn Series.name(self) -> Text { "series from line {@samples[0].line}" }

pub spec fn AllSeries.samples_of(self, key: SeriesKey) -> [Sample] {
  if @by_key.get(key) is some(series) { series.samples } else { [] }
}
