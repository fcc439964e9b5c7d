// Compares a report's rows with each other, for --compare.
import ../../date
import ../../header { Header }
import ../../problem { Finding }
import ../accepted_row { AcceptedRow }
import ../keys { ObserverStarFilter, ReferenceNames }
import ./check_values { check_value }
import ./repeats { Observation, Repeats }
import ./series { AllSeries, Sample, SeriesKey }

pub type Comparer { repeats: Repeats, series: AllSeries, findings: List<Finding> }

// What's printed for the option, in this order.
pub data ComparerOutput { findings: List<Finding>, summaries: List<Text> }

pub fn Comparer.new() -> Comparer {
  Comparer { repeats: Repeats(), series: AllSeries(), findings: [] }
}

// `header` is what the lines above the row have declared.
pub fn Comparer.add(edit self, accepted: AcceptedRow, header: Header) {
  // A row only joins a series of its own comparison star or ensemble, and its own check star.
  claim every key: SeriesKey {
    @series.samples_of(key) == (old @series).samples_of(key) or key.stars.are_named_in(accepted)
  }

  // A row only takes part if it's known who observed it, and when.
  observer = header.observer else return
  format = header.date_format else return

  line = accepted.line_number
  row = accepted.reading.row
  time = date.canonical(row.get(:date), format) else panic("an accepted row has a valid date")
  observed = ObserverStarFilter.of_row(observer, accepted)
  match @repeats.add(line, Observation { observed, format, time }, accepted.reading) {
    some(:repeat(found)) => {
      @findings.push(found)
      return
    }
    some(:conflict(found)) => @findings.push(found)
    none => {}
  }

  value = check_value(row) else return
  key = SeriesKey { observed, stars: ReferenceNames.of_row(accepted) }
  @series.add(key, row, Sample { line, value })
}

pub fn Comparer.finish(take self) -> ComparerOutput {
  var findings = take @findings, summaries = List<Text>()
  for _, series in @series.by_key {
    review = series.review()
    findings += review.outliers
    if review.wide_scatter is some(found) { findings.push(found) }
    if review.summary is some(summary) { summaries.push(summary) }
  }

  // The sort is stable, so a line's conflict stays before its outlier, and that before a scatter.
  findings.sort_by_int(found => found.line)
  ComparerOutput { findings, summaries }
}
