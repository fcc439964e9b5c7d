// Compares a report's rows with each other, for --compare.
import ./checker { CheckedLine }
import ./date
import ./header { Header }
import ./identity { Subject }
import ./problem { Problem }
import ./repeats { Observation, Repeats }
import ./row { Row }

pub data Finding { line: Int, problem: Problem }

pub type CrossChecker { repeats: Repeats, findings: List<Finding> }

// What's printed for the option, in this order.
pub data CrossCheck { findings: List<Finding> }

pub fn CrossChecker.new() -> CrossChecker { CrossChecker { repeats: Repeats(), findings: [] } }

// `checked` is what the checker made of the line, and `header` is what it has read so far.
pub fn CrossChecker.add_line(
  edit self,
  line: Int,
  bytes: [u8],
  checked: CheckedLine,
  header: Header,
) {
  if checked.reading is none or checked.problems.any(found => found.severity is :error) { return }
  observer = header.observer else return
  format = header.date_format else return

  // The row is split again here, so that the checker has nothing to keep without the option.
  separator = header.delimiter else panic("a row that was read has a delimiter")
  text = bytes.utf8_lossy()
  row = Row.split(text, separator) catch _ { panic("a row that was read can be split") }
  time = date.canonical(row.get(:date), format) else panic("a row without an error has a date")
  subject = Subject.of_row(observer, bytes.split(separator).list())

  match @repeats.add(line, Observation { subject, format, time }, row.get(:magnitude)) {
    some(:repeat(problem)) | some(:conflict(problem)) => @findings.push(Finding { line, problem })
    none => {}
  }
}

pub fn CrossChecker.finish(take self) -> CrossCheck { CrossCheck { findings: take @findings } }
