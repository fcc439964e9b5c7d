// The keys by which --compare and --range match rows with each other.
import ../row { Field }
import ./accepted_row { AcceptedRow }

// A name with its ASCII letters in lower case. It's kept as bytes, since as text all the bytes that
// aren't UTF-8 would be one letter, and different stars could pass for the same.
pub type NameKey = List<u8>

// --compare keeps each observer's rows apart.
pub data ObserverStarFilter { observer: Text, star: NameKey, filter: NameKey }

// --range puts all the observers' rows together.
pub data StarFilter { star: NameKey, filter: NameKey }

// What a check value was measured with. An ensemble's comparison is the word ENSEMBLE, which no
// single star has for its name.
pub data ReferenceNames { comparison: NameKey, check: NameKey }

pub fn ObserverStarFilter.of_row(observer: Str, row: AcceptedRow) -> ObserverStarFilter {
  ObserverStarFilter {
    observer: observer.lower_ascii(),
    star: key_of(row, :star),
    filter: key_of(row, :filter),
  }
}

pub fn StarFilter.of_row(row: AcceptedRow) -> StarFilter {
  StarFilter { star: key_of(row, :star), filter: key_of(row, :filter) }
}

pub fn ReferenceNames.of_row(row: AcceptedRow) -> ReferenceNames {
  ReferenceNames { comparison: key_of(row, :comparison_name), check: key_of(row, :check_name) }
}

fn key_of(row: AcceptedRow, field: Field) -> NameKey { row.bytes_of(field).trim().lower_ascii() }

// For the claims, this finds CNAME and KNAME by their positions in the format.
pub spec fn ReferenceNames.are_named_in(self, row: AcceptedRow) -> Bool {
  fields = row.written_fields()
  fields.size > 9
    and @comparison == fields[7].trim().lower_ascii()
    and @check == fields[9].trim().lower_ascii()
}

// The same for NAME and FILT.
pub spec fn StarFilter.is_named_in(self, row: AcceptedRow) -> Bool {
  fields = row.written_fields()
  fields.size > 4
    and @star == fields[0].trim().lower_ascii()
    and @filter == fields[4].trim().lower_ascii()
}
