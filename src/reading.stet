// What a row was understood to say, so that the observer can confirm it.
import ./magnitude { Magnitude }
import ./problem { quoted }
import ./reference_stars { Method }
import ./row { Row }

pub data Reading { row: Row, brightness: Magnitude, method: Method }

// Returns none if the row's magnitude can't be read.
pub fn Reading.from_row(take row: Row) -> Reading? {
  claim (result is not none) == magnitude.is_valid((old row).fields[2].trim())
  claim if result is some(reading) { reading.is_true_to(old row) }

  brightness = try magnitude.parse(row.get(:magnitude))
  method = reference_stars.method_of(row)
  Reading { row, brightness, method }
}

pub fn Reading.describe(self) -> Text {
  claim result.ends_with(", compared with an ensemble") == (@method is :ensemble)
  claim result.ends_with(", compared with a single star") == (@method is :single_star)

  // A limit is shown as a limit, with its digits as they were written.
  spec name = @row.fields[0].trim()
  claim match @brightness.kind {
    :measurement => result.starts_with("{quoted(name)} was at magnitude {@brightness.written},")
    :limit => result.starts_with("{quoted(name)} was fainter than {@brightness.written},")
  }

  brightness = match @brightness.kind {
    :measurement => "at magnitude {@brightness.written}"
    :limit => "fainter than {@brightness.written}"
  }

  method = match @method {
    :ensemble => "an ensemble"
    :single_star => "a single star"
  }

  "{quoted(@row.get(:star))} was {brightness}, compared with {method}"
}

// For the claims, this finds MAG and CNAME by their positions in the format.
pub spec fn Reading.is_true_to(self, row: Row) -> Bool {
  @row == row
    and @brightness.is_written_as(row.fields[2].trim())
    and (@method is :ensemble) == row.fields[7].trim().equals_no_case_ascii("ENSEMBLE")
}
