// Sorts a report's rows into a range for each star and filter, for --range.
import ../../number
import ../../problem { quoted }
import ../../reading { Reading }
import ../../row { Row }
import ../accepted_row { AcceptedRow }
import ../keys { StarFilter }
import ./range { Extent, Point, Range }

// The ranges are in the order of their first rows.
pub type RangeTable { pub readonly by_key: Map<StarFilter, Range> }

pub fn RangeTable.new() -> RangeTable {
  claim result.by_key.is_empty()

  RangeTable { by_key: Map() }
}

pub fn RangeTable.add(edit self, accepted: AcceptedRow) {
  spec kind = accepted.reading.brightness.kind

  // A limit never changes any range's count of rows, brightest, faintest or span.
  claim if kind is :limit {
    every key, now in @by_key { now.measurements == (old @by_key).get(key)?.measurements }
  }

  // Each end of each range stays as it was, or comes from this row, which has its star, its filter
  // and its kind.
  claim every key, now in @by_key {
    was = (old @by_key).get(key)
    is_own = key.is_named_in(accepted)
    ends_follow(now.measurements, was?.measurements, is_own and kind is :measurement, accepted)
      and ends_follow(now.limits, was?.limits, is_own and kind is :limit, accepted)
  }

  // A row only counts if its MAG is a likely one.
  Reading { row, brightness, .. } = accepted.reading
  value = brightness.likely_value() else return

  point = Point { line: accepted.line_number, value }
  key = StarFilter.of_row(accepted)
  if edit @by_key.get(key) is some(range) {
    range.add(brightness.kind, point)
  } else {
    @by_key[key] = Range(title_of(row), brightness.kind, point)
  }
}

fn title_of(row: Row) -> Text { "{quoted(row.get(:star))} in {quoted(row.get(:filter))}" }

// For the claims: each end is as it was, or else comes from the row, if that's the extent's own.
spec fn ends_follow(now: Extent?, was: Extent?, is_own: Bool, row: AcceptedRow) -> Bool {
  ends = now else return was is none
  (was?.lowest == ends.lowest or (is_own and comes_from(ends.lowest, row)))
    and (was?.highest == ends.highest or (is_own and comes_from(ends.highest, row)))
}

// The point has the row's line number and its rounded MAG.
spec fn comes_from(point: Point, row: AcceptedRow) -> Bool {
  point.line == row.line_number and number.rounded(row.reading.brightness.written) == point.value
}
