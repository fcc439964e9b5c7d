// Checks a report a line at a time.
import ./comparison
import ./date
import ./encoding
import ./fields
import ./header { Header }
import ./magnitude
import ./problem { Problem, error, has_error, warning }
import ./reading { Reading }
import ./row { Row }
import ./tally { Tally }

pub type Checker { now: Moment, header: Header, pub readonly tally: Tally }
  // A report can't pass with a row that wasn't read.
  claim if @tally.passed() { @tally.rows == @tally.measurements + @tally.limits }

  // Nor without a whole header, whose delimiter and date format were understood.
  claim if @tally.passed() { @header.has_no_refusal() }
  claim if @tally.passed() and @tally.rows > 0 {
    @header.is_complete() and @header.delimiter is not none and @header.date_format is not none
  }

pub data CheckedLine { problems: List<Problem>, reading: Reading? = none }

pub fn Checker.new(now: Moment) -> Checker {
  // Nothing is assumed before the first line, such as a usual delimiter.
  claim result.header.is_empty() and result.tally == Tally {}

  Checker { now, header: Header(), tally: Tally {} }
}

pub fn Checker.check_line(edit self, bytes: [u8]) -> CheckedLine {
  // Any error fails the report for good, and a warning never does.
  claim @tally.passed() == ((old @tally).passed() and not has_error(result.problems))

  // A limit is counted as a limit, and never as a measurement.
  claim if result.reading is some(said) and said.brightness is :fainter_than(_) {
    @tally.limits == old @tally.limits + 1 and @tally.measurements == old @tally.measurements
  }

  // Only blank lines and those that begin with # escape the rules for a row.
  spec written = bytes.utf8_lossy()
  claim if not (written.is_blank() or written.starts_with("#") or has_error(result.problems)) {
    (old @header).delimiter is some(declared)
      and written.bytes.parts(declared).size == 15
      and is_sound_row(Row.split(written, declared), result.reading)
  }

  // Only a # line changes what was declared, such as the delimiter.
  claim if written.strip_prefix("#") is some(text) {
    @header.follows(old @header, text)
  } else {
    identical(@header, old @header)
  }

  var problems = encoding.problems(bytes), reading: Reading? = none
  line = bytes.utf8_lossy()
  if line.is_blank() {
    problems.push(warning("the line is blank; remove it, or begin it with #"))
  } else if line.strip_prefix("#") is some(text) {
    problems += @header.read_line(text, is_among_rows: @tally.rows > 0)
  } else {
    if @tally.rows == 0 { problems += @header.missing_parameters() }
    checked = @check_row(line)
    problems += checked.problems
    reading = checked.reading
    @tally.add_row(reading?.brightness)
  }

  @tally.add_problems(problems)
  CheckedLine { problems, reading }
}

// Returns the problems that only show once the report has ended.
pub fn Checker.finish(edit self) -> List<Problem> {
  claim @tally.passed() == ((old @tally).passed() and @tally.rows > 0)

  if @tally.rows > 0 { return [] }
  problems = @header.missing_parameters() + [error("the report has no rows")]
  @tally.add_problems(problems)
  problems
}

fn Checker.check_row(self, line: Str) -> CheckedLine {
  claim if not has_error(result.problems) {
    @header.delimiter is some(declared)
      and line.bytes.parts(declared).size == 15
      and is_sound_row(Row.split(line, declared), result.reading)
  }

  separator = @header.delimiter
    else return CheckedLine { problems: [error("the row can't be checked without a valid #DELIM")] }

  row = Row.split(line, separator) catch e { return CheckedLine { problems: [error(e.message())] } }
  problems = @date_problems(row)
    + magnitude.problems(row.get(:magnitude))
    + comparison.problems(row)
    + fields.problems(row)
  CheckedLine { problems, reading: Reading.from_row(row) }
}

fn Checker.date_problems(self, row: Row) -> List<Problem> {
  // Without a format the report fails for its header, as Checker's claims show.
  format = @header.date_format else return []
  date.problems(row.get(:date), format, @now)
}

// What's true of every row that gets no error.
spec fn is_sound_row(row: Row, reading: Reading?) -> Bool {
  said = reading else return false
  comparison.follows_its_method(row) and magnitude.parse(row.fields[2].trim()) == said.brightness
}
