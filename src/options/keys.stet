// The keys by which --compare and --range match rows with each other.
import ../row { Field }

// A name with its ASCII letters in lower case. It's kept as bytes, since as text all the bytes that
// aren't UTF-8 would be one letter, and different stars could pass for the same.
pub type NameKey = List<u8>

// --compare keeps each observer's rows apart.
pub data ObserverStarFilter { observer: Text, star: NameKey, filter: NameKey }

// --range puts all the observers' rows together.
pub data StarFilter { star: NameKey, filter: NameKey }

// What a check value was measured with. An ensemble's comparison is the word ENSEMBLE, which no
// single star has for its name.
pub data ReferenceNames { comparison: NameKey, check: NameKey }

// `fields` are a row's bytes, split on the delimiter.
pub fn ObserverStarFilter.of_row(observer: Str, fields: [[u8]]) -> ObserverStarFilter {
  ObserverStarFilter {
    observer: observer.lower_ascii(),
    star: key_of(fields, :star),
    filter: key_of(fields, :filter),
  }
}

pub fn StarFilter.of_row(fields: [[u8]]) -> StarFilter {
  StarFilter { star: key_of(fields, :star), filter: key_of(fields, :filter) }
}

pub fn ReferenceNames.of_row(fields: [[u8]]) -> ReferenceNames {
  ReferenceNames {
    comparison: key_of(fields, :comparison_name),
    check: key_of(fields, :check_name),
  }
}

fn key_of(fields: [[u8]], field: Field) -> NameKey {
  written = fields.get(Int(field)) else panic("a row that was read has every field")
  written.trim().lower_ascii()
}

// For the claims, this finds CNAME and KNAME by their positions in the format.
pub spec fn ReferenceNames.are_named_in(self, line: [u8], separator: Ascii) -> Bool {
  fields = line.parts(separator)
  fields.size > 9
    and @comparison == fields[7].trim().lower_ascii()
    and @check == fields[9].trim().lower_ascii()
}

// The same for NAME and FILT.
pub spec fn StarFilter.is_named_in(self, line: [u8], separator: Ascii) -> Bool {
  fields = line.parts(separator)
  fields.size > 4
    and @star == fields[0].trim().lower_ascii()
    and @filter == fields[4].trim().lower_ascii()
}
