// Sorts a report's rows into a range for each star and filter, for --range.
import ../../checker { CheckedLine }
import ../../header { Header }
import ../../number
import ../../problem { has_error, quoted }
import ../../row { Row }
import ../keys { StarFilter }
import ./range { Extent, Point, Range }

// The ranges are in the order of their first rows.
pub type RangeTable { pub readonly by_key: Map<StarFilter, Range> }

pub fn RangeTable.new() -> RangeTable {
  claim result.by_key.is_empty()

  RangeTable { by_key: Map() }
}

// `checked` is what the checker made of the line, and `header` is what it has read so far.
pub fn RangeTable.add_line(
  edit self,
  line: Int,
  bytes: [u8],
  checked: CheckedLine,
  header: Header,
) {
  // A line with an error doesn't count.
  claim if has_error(checked.problems) { identical(self, old self) }

  // A limit never changes any range's count of rows, brightest, faintest or span.
  claim if checked.reading?.brightness.kind == :limit {
    every key, now in @by_key { now.measurements == (old @by_key).get(key)?.measurements }
  }

  // Each end of each range stays as it was, or comes from this line, which has its star and filter.
  // A limit's ends come from limits, and the others from measurements.
  claim every key, now in @by_key {
    was = (old @by_key).get(key)
    is_own = header.delimiter is some(declared) and key.is_named_in(bytes, declared)
    kind = checked.reading?.brightness.kind
    ends_follow(now.measurements, was?.measurements, is_own and kind == :measurement, line, checked)
      and ends_follow(now.limits, was?.limits, is_own and kind == :limit, line, checked)
  }

  if checked.problems.any(found => found.severity is :error) { return }
  reading = checked.reading else return
  brightness = reading.brightness
  point = Point { line, value: brightness.likely_value() else return }
  key = StarFilter.of_row(bytes.split(reading.row.separator).list())
  if edit @by_key.get(key) is some(range) {
    range.add(brightness.kind, point)
  } else {
    @by_key[key] = Range(title_of(reading.row), brightness.kind, point)
  }
}

fn title_of(row: Row) -> Text { "{quoted(row.get(:star))} in {quoted(row.get(:filter))}" }

// For the claims: each end is as it was, or else comes from the line, if that's the range's own.
spec fn ends_follow(
  now: Extent?,
  was: Extent?,
  is_own: Bool,
  line: Int,
  checked: CheckedLine,
) -> Bool {
  ends = now else return was is none
  (was?.lowest == ends.lowest or (is_own and comes_from(ends.lowest, line, checked)))
    and (was?.highest == ends.highest or (is_own and comes_from(ends.highest, line, checked)))
}

// The point has the line's number and its rounded MAG.
spec fn comes_from(point: Point, line: Int, checked: CheckedLine) -> Bool {
  reading = checked.reading else return false
  point.line == line and number.rounded(reading.brightness.written) == point.value
}
