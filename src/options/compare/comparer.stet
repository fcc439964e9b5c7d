// Compares a report's rows with each other, for --compare.
import ../../checker { CheckedLine }
import ../../date
import ../../header { Header }
import ../../problem { Finding, has_error }
import ../keys { ReferenceNames, ObserverStarFilter }
import ./check_values { check_value }
import ./repeats { Observation, Repeats }
import ./series { AllSeries, Sample, SeriesKey }

pub type Comparer { repeats: Repeats, series: AllSeries, findings: List<Finding> }

// What's printed for the option, in this order.
pub data ComparerOutput { findings: List<Finding>, summaries: List<Text> }

pub fn Comparer.new() -> Comparer {
  Comparer { repeats: Repeats(), series: AllSeries(), findings: [] }
}

// `checked` is what the checker made of the line, and `header` is what it has read so far.
pub fn Comparer.add_line(edit self, line: Int, bytes: [u8], checked: CheckedLine, header: Header) {
  // A line with an error takes no part.
  claim if has_error(checked.problems) { identical(self, old self) }

  // A row only joins a series of its own comparison star or ensemble, and its own check star.
  claim every key: SeriesKey {
    @series.samples_of(key) == (old @series).samples_of(key)
      or (header.delimiter is some(declared) and key.stars.are_named_in(bytes, declared))
  }

  reading = checked.reading else return
  if checked.problems.any(found => found.severity is :error) { return }
  observer = header.observer else return
  format = header.date_format else return

  row = reading.row
  time = date.canonical(row.get(:date), format) else panic("a row without an error has a date")
  fields = bytes.split(row.separator).list()
  observed = ObserverStarFilter.of_row(observer, fields)

  match @repeats.add(
    line,
    Observation { observed, format, time },
    reading.brightness,
    row.get(:magnitude),
  ) {
    some(:repeat(found)) => {
      @findings.push(found)
      return
    }
    some(:conflict(found)) => @findings.push(found)
    none => {}
  }

  value = check_value(row) else return
  @series.add(SeriesKey { observed, stars: ReferenceNames.of_row(fields) }, row, Sample {
    line,
    value,
  })
}

pub fn Comparer.finish(take self) -> ComparerOutput {
  var findings = take @findings, summaries = List<Text>()
  for _, series in @series.by_key {
    review = series.review()
    findings += review.outliers
    if review.wide_scatter is some(found) { findings.push(found) }
    if review.summary is some(summary) { summaries.push(summary) }
  }

  // The sort is stable, so a line's conflict stays before its outlier, and that before a scatter.
  findings.sort_by_int(found => found.line)
  ComparerOutput { findings, summaries }
}
