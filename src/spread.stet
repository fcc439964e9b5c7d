// What's usual among a series' check values.
import ./comparison { CheckValue }
import ./number { Thousandths }

pub type Distance = Thousandths where 0 <= it <= 200
pub data Spread { median: CheckValue, scatter: Distance }

pub fn Spread.of(values: [CheckValue]) -> Spread {
  require values.size > 0

  median = middle(values.map(value => value.units))
  scatter = middle(values.map(value => (value.units - median).abs()))
  Spread { median: Thousandths.units(median), scatter: Thousandths.units(scatter) }
}

// Of two middle values, this takes the higher.
fn middle(take values: List<Int>) -> Int {
  require values.size > 0

  values.sort_by_int(value => value)
  values[values.size / 2]
}
