// The counts behind the summary and the verdict.
import ./magnitude { Kind }
import ./problem { Problem, has_error }

pub data Tally {
  rows: Size = 0,
  measurements: Size = 0,
  limits: Size = 0,
  errors: Size = 0,
  warnings: Size = 0,
}

// `kind` is none if the row's MAG wasn't read.
pub fn Tally.add_row(edit self, kind: Kind?) {
  @rows += 1
  match kind {
    some(:measurement) => @measurements += 1
    some(:limit) => @limits += 1
    none => {}
  }
}

pub fn Tally.add_problems(edit self, problems: [Problem]) {
  claim @passed() == ((old self).passed() and not has_error(problems))

  for found in problems {
    match found.severity {
      :error => @errors += 1
      :warning => @warnings += 1
    }
  }
}

pub fn Tally.passed(self) -> Bool { @errors == 0 }

pub fn Tally.summary(self) -> Text {
  var parts: List<Text> = [
    @measurements.with_noun("measurement"),
    @limits.with_noun("fainter-than limit"),
  ]
  unreadable = @rows - @measurements - @limits
  if unreadable > 0 { parts.push("{unreadable.with_commas()} unreadable") }
  "{@rows.with_noun("row")}: {parts.join(", ")}"
}

pub fn Tally.verdict(self) -> Text {
  claim result.starts_with("Passed") == (@errors == 0)

  outcome = if @passed() { "Passed" } else { "Failed" }
  "{outcome}: {@errors.with_noun("error")}, {@warnings.with_noun("warning")}"
}
