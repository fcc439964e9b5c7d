// Finds the rows that report an observation again.
import ../../date { DateFormat }
import ../../magnitude { CanonicalMagnitude }
import ../../problem { Finding, quoted }
import ../../reading { Reading }
import ../keys { ObserverStarFilter }

// `time` is in its canonical spelling.
pub data Observation { observed: ObserverStarFilter, format: DateFormat, time: Text }

// A row that says the same as an earlier one, or gives another MAG than every earlier one.
pub type Clash = repeat(Finding) | conflict(Finding)

data FirstRow { line: Int, written_magnitude: Text }

pub type Repeats {
  first_rows: Map<Observation, FirstRow> = Map(),

  // The first line with each MAG of an observation, which is known here by its own first line.
  first_lines: Map<(Int, CanonicalMagnitude), Int> = Map(),
}

pub fn Repeats.new() -> Repeats { Repeats {} }

// Each row has to have a line number of its own.
pub fn Repeats.add(edit self, line: Int, observation: Observation, reading: Reading) -> Clash? {
  written_magnitude = reading.row.get(:magnitude)
  first = @first_rows.get_or_insert(observation, FirstRow { line, written_magnitude })
  same = @first_lines.get_or_insert((first.line, reading.brightness.canonical()), line)
  if same != line { return :repeat(Finding(line, "the row repeats line {same}")) }
  if first.line == line { return none }

  (own, other) = (quoted(written_magnitude), quoted(first.written_magnitude))
  :conflict(Finding(line, "MAG {own} conflicts with {other} on line {first.line}"))
}
