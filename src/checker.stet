// Checks a report a line at a time.
import ./encoding
import ./header { Header }
import ./problem { Problem, error, warning }
import ./tally { Tally }

pub type Checker { header: Header, pub readonly tally: Tally }

pub fn Checker.new() -> Checker { Checker { header: Header(), tally: Tally {} } }

pub fn Checker.check_line(edit self, bytes: [u8]) -> List<Problem> {
  var problems = encoding.problems(bytes)
  line = bytes.utf8_lossy()
  if line.is_blank() {
    problems.push(warning("the line is blank; remove it, or begin it with #"))
  } else if line.strip_prefix("#") is some(text) {
    problems += @header.read_line(text, is_among_rows: @tally.rows > 0)
  } else {
    if @tally.rows == 0 { problems += @header.missing_parameters() }
    @tally.rows += 1
  }

  @tally.add_problems(problems)
  problems
}

// Returns the problems that only show once the report has ended.
pub fn Checker.finish(edit self) -> List<Problem> {
  if @tally.rows > 0 { return [] }
  problems = @header.missing_parameters() + [error("the report has no rows")]
  @tally.add_problems(problems)
  problems
}
