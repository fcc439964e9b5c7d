// What's usual among a series' check values.
import ../../number { Thousandths }
import ./check_values { CheckValue }

pub type Distance = Thousandths where 0 <= it <= 200
pub data Spread { median: CheckValue, scatter: Distance }

// A check star may be this far off without a warning.
const tolerance: Thousandths = 0.100
const outlier_scatters = 5

pub fn Spread.of(values: [CheckValue]) -> Spread {
  require values.size > 0

  claim is_middle(result.median.units, values.map(value => value.units))
  claim is_middle(
    result.scatter.units,
    values.map(value => (value.units - result.median.units).abs()),
  )

  // However the values lie, most of them are taken as usual.
  claim values.count(value => result.is_outlier(value)) * 2 < values.size

  median = middle(values.map(value => value.units))
  scatter = middle(values.map(value => (value.units - median).abs()))
  Spread { median: Thousandths.units(median), scatter: Thousandths.units(scatter) }
}

pub fn Spread.distance_to(self, value: CheckValue) -> Distance { (value - @median).abs() }

pub fn Spread.is_outlier(self, value: CheckValue) -> Bool {
  claim result == ((value.units - @median.units).abs() > max(100, 5 * @scatter.units))

  distance = @distance_to(value)
  distance > tolerance and distance > @scatter * outlier_scatters
}

pub fn Spread.is_wide(self) -> Bool { @scatter > tolerance }

// Of two middle values, this takes the higher.
fn middle(take values: List<Int>) -> Int {
  require values.size > 0

  claim is_middle(result, old values) and (old values).has(result)

  values.sort_by_int(value => value)
  values[values.size / 2]
}

// The rule again, for the claims: at most half are below it, and more than half aren't above it.
spec fn is_middle(chosen: Int, values: [Int]) -> Bool {
  values.count(value => value < chosen) * 2 <= values.size
    and values.count(value => value <= chosen) * 2 > values.size
}
