// What a row was understood to say, so that the observer can confirm it.
import ./comparison { Method }
import ./magnitude { Magnitude }
import ./problem { quoted }
import ./row { Row }

pub data Reading { star: Text, brightness: Magnitude, method: Method }

// Returns none if the row's magnitude can't be read.
pub fn Reading.from_row(row: Row) -> Reading? {
  brightness = try magnitude.parse(row.get(:magnitude))
  Reading { star: row.get(:star), brightness, method: comparison.method_of(row) }
}

pub fn Reading.describe(self) -> Text {
  brightness = match @brightness {
    :measured(value) => "at magnitude {value}"
    :fainter_than(limit) => "fainter than {limit}"
  }

  method = match @method {
    :ensemble => "an ensemble"
    :single_star => "a single star"
  }

  "{quoted(@star)} was {brightness}, compared with {method}"
}
