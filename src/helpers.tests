import ./problem { Problem, Severity }
import ./row { Field }

pub const good_row =
  "SS CYG,2450702.1234,11.235,0.003,V,NO,STD,105,10.593,110,11.090,1.561,na,X16382L,na"

// The good row, with one field replaced.
pub fn row_with(field: Field, text: Str) -> Text {
  var fields = good_row.split(',').list()
  fields[Int(field)] = text
  fields.join(",")
}

pub fn described(problems: [Problem]) -> List<Text> { problems.map(found => found.describe()) }
pub fn severities(problems: [Problem]) -> List<Severity> { problems.map(found => found.severity) }

// Five lines with nothing wrong in them.
pub fn header_text(delimiter: Str = ",") -> Text {
  "#TYPE=EXTENDED\n#OBSCODE=TST01\n#SOFTWARE=Test 1.0\n#DELIM={delimiter}\n#DATE=JD\n"
}
