// These tests see that each module's rules reach a line, wherever in the report it is.
import ./helpers { all_declarations, described, good_row, header_text, row_with }
import ./row { Field }

// Returns the problems of `line`, when it follows the lines in `above`, and the report's verdict.
pub fn outcome_after(above: Str, line: Str) -> (List<Text>, Bool) {
  var checker = Checker(Clock.now())
  for earlier in above.lines() { _ = checker.check_line(Line(earlier)) }
  problems = checker.check_line(Line(line)).problems + checker.finish()
  (described(problems), checker.tally.passed())
}

pub fn header_and_rows(count: Size) -> Text { header_text() + "{good_row}\n".repeat(count) }

test "an error in any field fails the report, in the first row or a later one" {
  (field, text, message) = each(
    (Field.star, "", "NAME must identify the variable star"),
    (Field.date, "x", `DATE must be a Julian date such as 2454101.7563, not "x"`),
    (Field.magnitude, "x", `MAG must be a number such as 11.2, or a limit such as <14.5, not "x"`),
    (Field.uncertainty, "-0.1", `MERR "-0.1" is negative`),
    (Field.filter, "na", "FILT must name a filter, such as V, or CV for unfiltered"),
    (Field.transformed, "maybe", `TRANS must be YES or NO, not "maybe"`),
    (Field.magnitude_type, "x", `MTYPE must be STD or DIF, not "x"`),
    (Field.comparison_name, "na", `CNAME must name the comparison star or say ENSEMBLE, not "na"`),
    (Field.comparison_magnitude, "x", `CMAG must be a number, not "x"`),
    (Field.check_magnitude, "x", `KMAG must be a number, not "x"`),
    (Field.airmass, "x", `AMASS must be a number or na, not "x"`),
    (Field.notes, "\u{7}", "the line has a control character"),
  )
  expect outcome_after(header_and_rows(each(0, 1, 2)), row_with(field, text))
    == (["error: {message}"], false)
}

test "a doubt in any module is listed, and the report still passes" {
  (field, text, message) = each(
    (Field.date, "2450702", `DATE "2450702" has no fraction of a day`),
    (Field.magnitude, "<14", `MAG "<14" should have a decimal point`),
    (Field.check_name, "na", "KNAME names no check star, so nothing confirms this magnitude"),
    (Field.chart, "na", "CHART should identify the sequence"),
    (Field.notes, "é", "the line has characters outside ASCII, which may not survive submission"),
  )
  expect outcome_after(header_and_rows(each(0, 1, 2)), row_with(field, text))
    == (["warning: {message}"], true)
}

// A short text that's often a name, and often a placeholder or a spreadsheet's error.
pub fn drawn_name(choices: [u8]) -> Text {
  pieces = ["n", "a", "N/A", "None", "REF", "1", "#", "!", "-", ".", " ", "\""]
  choices.first_items(4).map(at => pieces[Int(at) % pieces.size]).join("")
}

test "what can't name a comparison star can't name anything else" (choices: List<u8>) {
  text = " {drawn_name(choices)}"  // The space keeps the row from beginning with #.
  (_, is_star) = outcome_after(header_text(), row_with(:comparison_name, text))
  expect outcome_after(header_text(), row_with(each(:star, :filter), text)).1 == is_star
  expect outcome_after(header_text(), row_with(each(:check_name, :chart), text)).0.is_empty()
    == is_star
}

test "a comment among the rows has to be plain text too" {
  expect outcome_after(header_and_rows(1), "# \u{7}")
    == (["error: the line has a control character"], false)
}

test "a parameter that's first given among the rows is a warning" {
  expect outcome_after(header_and_rows(each(1, 2)), "#OBSTYPE=CCD")
    == (["warning: #OBSTYPE should be given once, before the first row"], true)
  expect outcome_after("{header_text()}#OBSTYPE=CCD", good_row) == ([], true)
}

test "a report with no rows is still told what its header lacks" {
  expect outcome_after("#TYPE=EXTENDED\n#OBSCODE=A\n#DELIM=,", "#DATE=JD")
    == (
      ["error: a #SOFTWARE= line is needed before the first row", "error: the report has no rows"],
      false,
    )
}

test "a limit never turns into a measurement when the delimiter is <" {
  var checker = Checker(Clock.now())
  for line in header_text("<").lines() { _ = checker.check_line(Line(line)) }

  // Without its last field, the row has 15 parts again.
  row = row_with(:magnitude, "<14.5").trim_suffix(each("", ",na")).replace(",", "<")
  expect checker.check_line(Line(row)).reading is none
  expect not checker.tally.passed()
}

// Whether a limit with these digits is lost or changed, though its delimiter was accepted.
fn breaks_limit(declared: Str, digits: Str) -> Bool {
  var checker = Checker(Clock.now())
  _ = checker.check_line(Line("#DELIM={declared}"))
  separator = checker.header.delimiter else return false

  // The other fields are empty, since the delimiter may be a letter.
  fields = Field.all.map(field => if field is :magnitude { "<{digits}" } else { "" })
  reading = checker.check_line(Line(fields.join("{Char(separator)}"))).reading else return true
  reading.brightness != magnitude.Magnitude { kind: :limit, written: digits }
}

test "under every delimiter that's accepted, a limit can be written and is kept" {
  limits = ["14.5", "+14.5", "-0.5", "01234.56789"]
  expect all_declarations().filter(declared => limits.any(digits => breaks_limit(declared, digits)))
    == []
}

test "no field that holds a number lets a failed measurement pass in silence" {
  text = each("99.999", "-99", "-99.999", "999", "-9999")
  field: Field =
    each(:date, :magnitude, :uncertainty, :comparison_magnitude, :check_magnitude, :airmass)
  single_star_row = row_with(field, text)
  ensemble_row = single_star_row.replace(",105,", ",ENSEMBLE,").replace(",10.593,", ",na,")
  expect not outcome_after(header_text(), each(single_star_row, ensemble_row)).0.is_empty()
}

// With text added to one field, these reach every message that shows a row's text.
const doubtful_rows = """
  A,2450702.1,11.2,0.1,V,NO,STD,B,na,C,na,1.5,na,X1,na
  A,2450702,11,-0.1,V,NO,STD,A,99,A,99,0.5,na,X1,na
  A,9450702.1,99.9,2,V,NO,STD,B,10.5,B,10.5,1.5,na,X1,na
  A,1450702.1,<14.5,na,V,NO,STD,na,na,na,na,na,na,X1,na
  A,2450702.1,11.2,0.1,V,NO,STD,ENSEMBLE,10.5,A,11.0,1.5,na,X1,na
  A,2450702.1,11.2,0.1,V,NO,STD,ENSEMBLE,na,na,11.0,1.5,na,X1,na
  #REF!,2450702.1,11.2,0.1,V,NO,STD,B,10.5,C,11.0,1.5,na,X1,na
  """

// Those rows and each kind of header line, with `text` added in every place.
fn lines_with(text: Str) -> List<Text> {
  var lines: List<Text> = ["#{text}=1"]
  for key in "TYPE OBSCODE SOFTWARE DELIM DATE OBSTYPE".words() { lines.push("#{key}={text}") }
  for row in doubtful_rows.lines() {
    fields = row.split(',').list()
    for chosen in fields {
      // Fields that are equal stay equal, since some messages are about that.
      for changed in ["{text}{chosen}", "{chosen}{text}"] {
        lines.push(fields.map(field => if field == chosen { changed[..] } else { field }).join(","))
      }
    }
  }

  lines
}

test "no message lets the report's text control or flood the terminal" {
  // The claim on Problem only knows ASCII's controls, and not the last two of these.
  controls = ["\u{1b}[2J", "\u{1b}", "\r", "\u{7f}", "\u{9b}", "\u{202e}"]
  for text in controls.map(control => "{control}") + ["0".repeat(41), "x".repeat(41)] {
    for line in lines_with(text) {
      (messages, _) = outcome_after(header_text(), line)
      expect messages.filter(message => message.contains(text)) == []
    }
  }
}
