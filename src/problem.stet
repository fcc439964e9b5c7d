// What the checker has to say about a line.
import printf

// An error fails the report. A warning is a doubt for the observer to settle.
pub type Severity = error | warning

pub type Problem { pub readonly severity: Severity, pub readonly message: Text }
  // No message can control the terminal. So text from the report has to go through `quoted`.
  claim is_printable(@message)

// What comparing the rows has to say about a line.
pub type Finding { pub readonly line: Int, pub readonly problem: Problem }
  // So comparing the rows can't fail a report.
  claim @problem.severity is :warning

const max_quoted_chars = 40

pub fn error(take message: Text) -> Problem {
  proved require is_printable(message)

  Problem { severity: :error, message }
}

pub fn warning(take message: Text) -> Problem {
  proved require is_printable(message)

  Problem { severity: :warning, message }
}

pub fn Finding.new(line: Int, take message: Text) -> Finding {
  proved require is_printable(message)

  Finding { line, problem: warning(message) }
}

pub fn Problem.describe(self) -> Text { "{@severity.name}: {@message}" }

pub spec fn has_error(problems: [Problem]) -> Bool {
  problems.any(found => found.severity is :error)
}

// It has no ASCII control character, such as an escape, a tab or a line break.
pub spec fn is_printable(text: Str) -> Bool {
  every byte in text.bytes { byte >= ' ' and byte != 127 }
}

// Shows text from the report in a message, without letting it flood or control the terminal.
pub fn quoted(text: Str) -> Text {
  claim is_printable(result)

  start = text.first_chars(max_quoted_chars)
  ellipsis = if start.size < text.size { "..." } else { "" }
  "\"{printf.replace_control_chars(start)}{ellipsis}\""
}

expect quoted("SS CYG") == `"SS CYG"`
expect quoted("\u{1b}[2J") == "\"\u{fffd}[2J\""
expect quoted("é".repeat(41)) == "\"{"é".repeat(40)}...\""
