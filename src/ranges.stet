// Sorts a report's rows into a range for each star and filter, for --range.
import ./checker { CheckedLine }
import ./header { Header }
import ./identity { Target }
import ./problem { quoted }
import ./range { Point, Range }
import ./row { Row }

// The ranges are in the order of their first rows.
pub type Ranges { pub readonly by_target: Map<Target, Range> }

pub fn Ranges.new() -> Ranges { Ranges { by_target: Map() } }

// `checked` is what the checker made of the line, and `header` is what it has read so far.
pub fn Ranges.add_line(edit self, line: Int, bytes: [u8], checked: CheckedLine, header: Header) {
  point = point_of(line, checked) else return
  separator = header.delimiter else panic("a row that was read has a delimiter")
  target = Target.of_row(bytes.split(separator).list())
  if edit @by_target.get(target) is some(range) {
    range.add(point)
  } else {
    @by_target[target] = Range(title_of(bytes, separator), point)
  }
}

// Returns none unless the line is a row that counts.
fn point_of(line: Int, checked: CheckedLine) -> Point? {
  if checked.problems.any(found => found.severity is :error) { return none }
  brightness = (try checked.reading).brightness
  Point { line, value: try brightness.likely_value(), is_limit: brightness is :fainter_than(_) }
}

fn title_of(bytes: [u8], separator: Ascii) -> Text {
  text = bytes.utf8_lossy()
  row = Row.split(text, separator) catch _ { panic("a row that was read can be split") }
  "{quoted(row.get(:star))} in {quoted(row.get(:filter))}"
}
