// The names by which rows are matched with each other.
import ../row { Field }

// A name with its ASCII letters in lower case. It's kept as bytes, since as text all the bytes that
// aren't UTF-8 would be one letter, and different stars could pass for the same.
pub type Name = List<u8>

// Who observed which star, in which filter.
pub data Subject { observer: Text, star: Name, filter: Name }

// A star in a filter, whoever observed it.
pub data Target { star: Name, filter: Name }

// What a check value was measured with. An ensemble's comparison is the word ENSEMBLE, which no
// single star has for its name.
pub data Stars { comparison: Name, check: Name }

// `fields` are a row's bytes, split on the delimiter.
pub fn Subject.of_row(observer: Str, fields: [[u8]]) -> Subject {
  Subject {
    observer: observer.lower_ascii(),
    star: name_in(fields, :star),
    filter: name_in(fields, :filter),
  }
}

pub fn Target.of_row(fields: [[u8]]) -> Target {
  Target { star: name_in(fields, :star), filter: name_in(fields, :filter) }
}

pub fn Stars.of_row(fields: [[u8]]) -> Stars {
  Stars { comparison: name_in(fields, :comparison_name), check: name_in(fields, :check_name) }
}

fn name_in(fields: [[u8]], field: Field) -> Name {
  written = fields.get(Int(field)) else panic("a row that was read has every field")
  written.trim().lower_ascii()
}

// For the claims, this finds CNAME and KNAME by their positions in the format.
pub spec fn Stars.are_named_in(self, line: [u8], separator: Ascii) -> Bool {
  fields = line.parts(separator)
  fields.size > 9
    and @comparison == fields[7].trim().lower_ascii()
    and @check == fields[9].trim().lower_ascii()
}

// The same for NAME and FILT.
pub spec fn Target.is_named_in(self, line: [u8], separator: Ascii) -> Bool {
  fields = line.parts(separator)
  fields.size > 4
    and @star == fields[0].trim().lower_ascii()
    and @filter == fields[4].trim().lower_ascii()
}
