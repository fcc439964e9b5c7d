// Checks a report a line at a time.
import ./date
import ./encoding
import ./fields
import ./header { Header }
import ./lost_rows
import ./magnitude
import ./problem { Finding, Problem, error, has_error, warning }
import ./reading { Reading }
import ./reference_stars
import ./row { Row }
import ./tally { Tally }

pub type Checker { now: Moment, pub readonly header: Header, pub readonly tally: Tally }
  // A report can't pass with a row that wasn't read.
  claim if @tally.passed() { @tally.rows == @tally.measurements + @tally.limits }

  // Nor without a whole header, whose delimiter and date format were understood.
  claim if @tally.passed() { @header.has_no_refusal() }
  claim if @tally.passed() and @tally.rows > 0 {
    @header.is_complete() and @header.delimiter is not none and @header.date_format is not none
  }

// A line of the report, as it was written and as text. The caller holds it, so that a row's fields
// can borrow from it after the line has been checked.
pub type Line { pub readonly bytes: [u8], pub readonly text: Text }
  claim @text == @bytes.utf8_lossy()

pub fn Line.new(bytes: [u8]) -> Line {
  claim result.bytes == bytes

  Line { bytes, text: bytes.utf8_lossy() }
}

pub data CheckedLine { problems: List<Problem>, reading: Reading? = none }

pub fn Checker.new(now: Moment) -> Checker {
  // Nothing is assumed before the first line, such as a usual delimiter.
  claim result.header.is_empty() and result.tally == Tally {}

  Checker { now, header: Header(), tally: Tally {} }
}

pub fn Checker.check_line(edit self, line: Line) -> CheckedLine {
  from line

  spec written = line.bytes.utf8_lossy()
  spec is_row = not (written.is_blank() or written.starts_with("#"))

  // Any error fails the report for good, and a warning never does.
  claim @tally.passed() == ((old @tally).passed() and not has_error(result.problems))

  // A line gets an error if it breaks a rule, and only then.
  claim has_error(result.problems) == not (old self).may_be_followed_by(line.bytes)

  // Given the header, all that's said of a row comes from that row, and not from those above it.
  claim @now == old @now
  claim if is_row and (old @tally.rows > 0 or (old @header).is_complete()) {
    result.problems
      == encoding.problems(line.bytes) + check_row(written, old @header, old @now).problems
  }

  // A row is read as it was written, even if it has errors.
  claim if is_row {
    is_reading_of(result.reading, written, old @header)
  } else {
    result.reading is none
  }

  // A limit is counted as a limit, and never as a measurement.
  spec is_limit = result.reading?.brightness.kind == :limit
  spec is_measured = result.reading?.brightness.kind == :measurement
  claim @tally.rows == old @tally.rows + if is_row { 1 } else { 0 }
  claim @tally.limits == old @tally.limits + if is_limit { 1 } else { 0 }
  claim @tally.measurements == old @tally.measurements + if is_measured { 1 } else { 0 }

  // A row isn't lost in a # line without a warning, which comes after the line's other problems.
  claim if written.starts_with("#") and lost_rows.seems_to_hold_row(written, @header) {
    result.problems.last()?.severity == :warning
  }

  // Only a # line changes what was declared, such as the delimiter.
  claim if written.strip_prefix("#") is some(text) {
    @header.follows(old @header, text)
  } else {
    identical(@header, old @header)
  }

  var problems = encoding.problems(line.bytes), reading: Reading? = none
  if line.text.is_blank() {
    problems.push(warning("the line is blank; remove it, or begin it with #"))
  } else if line.text.strip_prefix("#") is some(text) {
    problems += @header.read_line(text, is_among_rows: @tally.rows > 0)
    if lost_rows.problem_in(line.text, @header) is some(found) { problems.push(found) }
  } else {
    if @tally.rows == 0 { problems += @header.missing_parameters() }
    checked = check_row(line.text, @header, @now)
    problems += checked.problems
    reading = checked.reading
    @tally.add_row(reading?.brightness.kind)
  }

  @tally.add_problems(problems)
  CheckedLine { problems, reading }
}

// Returns the problems that only show once the report has ended.
pub fn Checker.finish(edit self) -> List<Problem> {
  claim @tally.passed() == ((old @tally).passed() and @tally.rows > 0)
  claim has_error(result) == (@tally.rows == 0)

  if @tally.rows > 0 { return [] }
  problems = @header.missing_parameters() + [error("the report has no rows")]
  @tally.add_problems(problems)
  problems
}

// Lets the verdict count what was found by comparing the rows.
pub fn Checker.count_findings(edit self, findings: [Finding]) {
  claim @tally.passed() == (old @tally).passed()

  for found in findings { @tally.add_problems([found.problem]) }
}

// This isn't given the checker, so that it can't see anything of the other rows.
fn check_row(line: Str, header: Header, now: Moment) -> CheckedLine {
  from line

  claim has_error(result.problems) == not is_valid_row(line, header)
  claim is_reading_of(result.reading, line, header)

  separator = header.delimiter
    else return CheckedLine { problems: [error("the row can't be checked without a valid #DELIM")] }

  row = Row.split(line, separator) catch e { return CheckedLine { problems: [error(e.message())] } }
  problems = date_problems(row, header, now)
    + magnitude.problems(row.get(:magnitude))
    + reference_stars.problems(row)
    + fields.problems(row)
  CheckedLine { problems, reading: Reading.from_row(row) }
}

fn date_problems(row: Row, header: Header, now: Moment) -> List<Problem> {
  // Without a format the report fails for its header, as Checker's claims show.
  format = header.date_format else return []
  date.problems(row.get(:date), format, now)
}

// The rules for a line, for the claims.
spec fn Checker.may_be_followed_by(self, bytes: [u8]) -> Bool {
  if not encoding.is_plain_text(bytes) { return false }
  line = bytes.utf8_lossy()
  if line.is_blank() { return true }
  if line.starts_with("#") { return header.is_valid_line(line[1..]) }

  // What the header lacks is only reported at the first row.
  (@tally.rows > 0 or @header.is_complete()) and is_valid_row(line, @header)
}

// `header` is what the lines above the row have declared.
spec fn is_valid_row(line: Str, header: Header) -> Bool {
  opaque
  declared = header.delimiter else return false
  if line.bytes.parts(declared).size != 15 { return false }
  row = Row.split(line, declared) catch _ { return false }
  has_valid_date = if header.date_format is some(format) {
    date.parse(row.fields[1].trim(), format) is not none
  } else {
    true
  }

  has_valid_date
    and magnitude.is_valid(row.fields[2].trim())
    and reference_stars.follows_its_method(row)
    and fields.are_valid(row)
}

// A row has a reading whenever it can be split and its MAG is valid.
spec fn is_reading_of(reading: Reading?, line: Str, header: Header) -> Bool {
  opaque
  declared = header.delimiter else return reading is none
  if line.bytes.parts(declared).size != 15 { return reading is none }
  row = Row.split(line, declared) catch _ { return false }
  said = reading else return not magnitude.is_valid(row.fields[2].trim())
  magnitude.is_valid(row.fields[2].trim())
    and said.is_true_to(row)
    and said.row.separator == declared
}
