import ./problem { Problem, Severity }

pub fn described(problems: [Problem]) -> List<Text> { problems.map(found => found.describe()) }
pub fn severities(problems: [Problem]) -> List<Severity> { problems.map(found => found.severity) }

// Five lines with nothing wrong in them.
pub fn header_text(delimiter: Str = ",") -> Text {
  "#TYPE=EXTENDED\n#OBSCODE=TST01\n#SOFTWARE=Test 1.0\n#DELIM={delimiter}\n#DATE=JD\n"
}
