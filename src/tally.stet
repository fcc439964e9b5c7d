// The counts behind the summary and the verdict.
import ./problem { Problem }

pub data Tally { rows: Int = 0, errors: Int = 0, warnings: Int = 0 }

pub fn Tally.add_problems(edit self, problems: [Problem]) {
  @errors += problems.count(found => found.is_error())
  @warnings += problems.count(found => not found.is_error())
}

pub fn Tally.passed(self) -> Bool { @errors == 0 }

pub fn Tally.verdict(self) -> Text {
  outcome = if @passed() { "Passed" } else { "Failed" }
  "{outcome}: {@errors.with_noun("error")}, {@warnings.with_noun("warning")}"
}
