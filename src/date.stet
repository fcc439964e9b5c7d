// The time of an observation: the DATE field, in the format that #DATE declares.
import time
import ./number
import ./problem { Problem, error, has_error, quoted, warning }

pub table DateFormat | description: Str {
  jd                 | "a Julian date such as 2454101.7563"
  hjd                | "a heliocentric Julian date such as 2454101.7563"
  excel              | "a month, day, year and time such as 12/31/2007 11:59:59 PM"
}

const start_of_1900 = 2_415_020.5
const start_of_1970 = 2_440_587.5

// Allows for a clock that's a little off, and for a heliocentric correction of up to 9 minutes.
const clock_allowance = 1h

pub fn problems(text: Str, format: DateFormat, now: Moment) -> List<Problem> {
  // Whether a date is an error never depends on the clock.
  claim has_error(result) == (parse(text, format) is none)

  day = parse(text, format)
    else return [error("DATE must be {format.description}, not {quoted(text)}")]
  if day > julian_date(now + clock_allowance) {
    [warning("DATE {quoted(text)} is in the future")]
  } else if day < start_of_1900 {
    [warning("DATE {quoted(text)} is before 1900")]
  } else if format is not :excel and not has_fraction(text) {
    [warning("DATE {quoted(text)} has no fraction of a day")]
  } else {
    []
  }
}

// Returns the Julian date.
pub fn parse(text: Str, format: DateFormat) -> F64? {
  match format {
    :jd | :hjd => parse_julian(text)
    :excel => julian_date(try parse_excel(text))
  }
}

// Spells a valid date in one way, so that two in the same format are equal just for the same time.
pub fn canonical(text: Str, format: DateFormat) -> Text? {
  match format {
    :jd | :hjd => number.canonical(text)
    :excel => "{(try parse_excel(text)).seconds()}"
  }
}

fn julian_date(moment: Moment) -> F64 { start_of_1970 + F64(moment.seconds()) / 86_400.0 }

// A full Julian date has seven digits before the point, which a modified or reduced one doesn't.
fn parse_julian(text: Str) -> F64? {
  day = try number.parse(text)
  if 1_000_000.0 <= day < 10_000_000.0 { day } else { none }
}

fn has_fraction(day: Str) -> Bool { day.has('.') and not day.ends_with(".") }

fn parse_excel(text: Str) -> Moment? {
  (calendar, some(clock)) = text.cut(' ') else return none
  [month, day, year] = calendar.split('/').list() else return none
  if year.size != 4 { return none }
  date = try time.Date.of(try digits(year), try digits(month), try digits(day))
  date.at(try parse_time(clock.trim()))
}

// Reads H:MM or H:MM:SS, which is on a 24-hour clock unless AM or PM follows it.
fn parse_time(text: Str) -> time.TimeOfDay? {
  (clock, suffix) = text.cut(' ')
  (hours, some(rest)) = clock.cut(':') else return none
  (minutes, seconds) = rest.cut(':')
  var hour = try digits(hours)
  if suffix is some(half) { hour = try hour_of_day(hour, half.trim()) }
  time.TimeOfDay.of(hour, try two_digits(minutes), try two_digits(seconds else "00"))
}

fn hour_of_day(hour: Int, half: Str) -> Int? {
  if not (1 <= hour <= 12) { return none }
  match half.lower_ascii() {
    "am" | "a.m" | "a.m." => hour % 12
    "pm" | "p.m" | "p.m." => hour % 12 + 12
    else => none
  }
}

fn digits(text: Str) -> Int? { text.parse_digits(10) }

fn two_digits(text: Str) -> Int? {
  if text.size == 2 { digits(text) } else { none }
}
