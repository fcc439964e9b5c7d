// Compares a report's rows with each other, for --compare.
import ../../checker { CheckedLine }
import ../../reference_stars
import ../../date
import ../../header { Header }
import ../keys { Stars, Subject }
import ../../problem { Finding, has_error }
import ./repeats { Observation, Repeats }
import ../../row { Row }
import ./series { AllSeries, Sample, SeriesKey }

pub type CrossChecker { repeats: Repeats, series: AllSeries, findings: List<Finding> }

// What's printed for the option, in this order.
pub data CrossCheck { findings: List<Finding>, summaries: List<Text> }

pub fn CrossChecker.new() -> CrossChecker {
  CrossChecker { repeats: Repeats(), series: AllSeries(), findings: [] }
}

// `checked` is what the checker made of the line, and `header` is what it has read so far.
pub fn CrossChecker.add_line(
  edit self,
  line: Int,
  bytes: [u8],
  checked: CheckedLine,
  header: Header,
) {
  // A line with an error takes no part.
  claim if has_error(checked.problems) { identical(self, old self) }

  // A row only joins a series of its own comparison star or ensemble, and its own check star.
  claim every key: SeriesKey {
    @series.samples_of(key) == (old @series).samples_of(key)
      or (header.delimiter is some(declared) and key.stars.are_named_in(bytes, declared))
  }

  if checked.reading is none or checked.problems.any(found => found.severity is :error) { return }
  observer = header.observer else return
  format = header.date_format else return

  // The row is split again here, so that the checker has nothing to keep without the option.
  separator = header.delimiter else panic("a row that was read has a delimiter")
  text = bytes.utf8_lossy()
  row = Row.split(text, separator) catch _ { panic("a row that was read can be split") }
  time = date.canonical(row.get(:date), format) else panic("a row without an error has a date")
  fields = bytes.split(separator).list()
  subject = Subject.of_row(observer, fields)

  match @repeats.add(line, Observation { subject, format, time }, row.get(:magnitude)) {
    some(:repeat(found)) => {
      @findings.push(found)
      return
    }
    some(:conflict(found)) => @findings.push(found)
    none => {}
  }

  value = reference_stars.check_value(row) else return
  @series.add(SeriesKey { subject, stars: Stars.of_row(fields) }, row, Sample { line, value })
}

pub fn CrossChecker.finish(take self) -> CrossCheck {
  var findings = take @findings, summaries = List<Text>()
  for _, series in @series.by_key {
    review = series.review()
    findings += review.outliers
    if review.wide_scatter is some(found) { findings.push(found) }
    if review.summary is some(summary) { summaries.push(summary) }
  }

  // The sort is stable, so a line's conflict stays before its outlier, and that before a scatter.
  findings.sort_by_int(found => found.line)
  CrossCheck { findings, summaries }
}
