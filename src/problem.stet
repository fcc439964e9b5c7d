// What the checker has to say about a line.
import printf

// An error fails the report. A warning is a doubt for the observer to settle.
pub type Severity = error | warning
pub data Problem { severity: Severity, message: Text }

const max_quoted_chars = 40

pub fn error(take message: Text) -> Problem { Problem { severity: :error, message } }
pub fn warning(take message: Text) -> Problem { Problem { severity: :warning, message } }

pub fn Problem.describe(self) -> Text { "{@severity.name}: {@message}" }

pub spec fn has_error(problems: [Problem]) -> Bool {
  problems.any(found => found.severity is :error)
}

// Shows text from the report in a message, without letting it flood or control the terminal.
pub fn quoted(text: Str) -> Text {
  start = text.first_chars(max_quoted_chars)
  ellipsis = if start.size < text.size { "..." } else { "" }
  "\"{printf.replace_control_chars(start)}{ellipsis}\""
}

expect quoted("SS CYG") == `"SS CYG"`
expect quoted("\u{1b}[2J") == "\"\u{fffd}[2J\""
expect quoted("é".repeat(41)) == "\"{"é".repeat(40)}...\""
