// Checks a report a line at a time.
import ./encoding
import ./problem { Problem, warning }
import ./tally { Tally }

pub type Checker { pub readonly tally: Tally }

pub fn Checker.new() -> Checker { Checker { tally: Tally {} } }

pub fn Checker.check_line(edit self, bytes: [u8]) -> List<Problem> {
  var problems = encoding.problems(bytes)
  line = bytes.utf8_lossy()
  if line.is_blank() {
    problems.push(warning("the line is blank; remove it, or begin it with #"))
  }

  @tally.add_problems(problems)
  problems
}
