// What the tests share: a good report to vary, and ways to look at its problems.
import ./problem { Problem, Severity }
import ./row { Field }

// Five lines with nothing wrong in them.
pub fn header_text(delimiter: Str = ",") -> Text {
  "#TYPE=EXTENDED\n#OBSCODE=TST01\n#SOFTWARE=Test 1.0\n#DELIM={delimiter}\n#DATE=JD\n"
}

// Every value of #DELIM that could be accepted, and many that aren't.
pub fn all_declarations() -> List<Text> {
  List.filled_by(256, code => "{Char(u8(code))}") + ["comma", "tab"]
}

// A good header and then `lines`, the first of which is line 6.
pub fn report_of(lines: [Text]) -> Text { header_text() + lines.map(line => "{line}\n").join("") }

// A row with nothing wrong in it but what's passed. `stars` is CNAME, CMAG, KNAME and KMAG.
pub fn row_of(
  name: Str = "SS CYG",
  date: Str = "2450702.1234",
  mag: Str = "11.235",
  filter: Str = "V",
  trans: Str = "NO",
  mtype: Str = "STD",
  stars: Str = "105,10.593,110,11.090",
  notes: Str = "na",
) -> Text {
  "{name},{date},{mag},0.003,{filter},{trans},{mtype},{stars},1.561,na,X16382L,{notes}"
}

pub const good_row = row_of()

// Replaces one field, for a test that chooses it as it runs.
pub fn row_with(field: Field, text: Str, base: Str = good_row) -> Text {
  var fields = base.split(',').list()
  fields[Int(field)] = text
  fields.join(",")
}

// Gives each row a time of its own, so that none repeats another.
pub fn at_own_times(rows: [Text]) -> List<Text> {
  List.filled_by(rows.size, at => row_with(:date, "2450702.{at.zero_pad(4)}", rows[at]))
}

// A row for each item of `stars`, each at a time of its own.
pub fn rows_with_stars(stars: [Str]) -> List<Text> {
  at_own_times(stars.map(fields => row_of(stars: fields)))
}

// Overwrites a byte of the report for each item of `damage`, which is a position and a new byte.
pub fn damaged(report: Str, damage: [(u16, u8)]) -> List<u8> {
  var bytes = copy report.bytes
  for (position, byte) in damage { bytes[Int(position) % bytes.size] = byte }
  bytes
}

pub fn described(problems: [Problem]) -> List<Text> { problems.map(found => found.describe()) }
pub fn severities(problems: [Problem]) -> List<Severity> { problems.map(found => found.severity) }
