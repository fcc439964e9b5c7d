import ./helpers { described, severities }

// Noon on 2000-01-01, which is Julian date 2451545.0 by definition.
const j2000 = Moment.from_seconds(946_728_000)

test "a Julian date is a full one" {
  format: DateFormat = each(:jd, :hjd)
  expect problems("2450702.1234", format, j2000).is_empty()
  text = each("", "na", "50702.1234", "24507021.234", "-2450702.1", "2.45e6", "1/1/1999 12:00")
  expect severities(problems(text, format, j2000)) == [:error]
}

test "an Excel date is read on either clock" {
  expect parse(each("1/1/2000 12:00", "01/01/2000 12:00:00 PM"), :excel) == 2_451_545.0
  expect parse(each("1/1/2000 0:00", "1/1/2000 12:00:00 a.m."), :excel) == 2_451_544.5
  expect parse(each("2/29/2000 18:00", "2/29/2000  6:00  pm"), :excel) == 2_451_604.25
}

test "an Excel date has to exist, and to have a time" {
  calendar = each("2/29/1999", "31/12/1999", "1/1/99", "1999-01-01")
  clock = each("", "12", "24:00", "1:60", "13:00 PM", "0:30 AM", "1:00 UT", "1:00:00:00")
  expect parse("{calendar} 12:00", :excel) is none
  expect parse("1/1/1999 {clock}", :excel) is none
  expect severities(problems("2450702.1234", :excel, j2000)) == [:error]
}

test "an unlikely date is a warning" {
  expect problems(each("2451545.04", "2415020.5"), :jd, j2000).is_empty()
  (text, doubt) = each(
    ("2451545.05", "is in the future"),
    ("9999999.9", "is in the future"),
    ("2415020.4", "is before 1900"),
    ("2450702", "has no fraction of a day"),
  )
  expect described(problems(text, :jd, j2000)) == ["warning: DATE \"{text}\" {doubt}"]
  expect severities(problems("12/31/9999 23:59", :excel, j2000)) == [:warning]
}

test "a Julian date has exactly seven digits before the point" {
  format: DateFormat = each(:jd, :hjd)
  expect parse(each("1000000.0", "9999999.9"), format) is not none
  expect parse(each("999999.9", "10000000.0"), format) is none
  expect severities(problems("2450702", format, j2000)) == [:warning]
}

test "an Excel date has four digits in its year, and no signs" {
  expect parse(each("1/1/999 1:00", "1/1/01999 1:00", "+1/1/1999 1:00", "1/1/1999 1:-0"), :excel)
    is none
}

// 1900 and 2100 aren't leap years, and 2000 is.
test "the days from 1900 to 2100 follow each other, and no other day exists" {
  var midnight = 2_415_020.5
  for year in 1900..=2100 {
    february = if year % 4 == 0 and year != 1900 and year != 2100 { 29 } else { 28 }
    for index, days in [31, february, 31, 30, 31, 30, 31, 31, 30, 31, 30, 31] {
      expect parse("{index + 1}/0/{year} 0:00", :excel) is none
      expect parse("{index + 1}/1/{year} 0:00", :excel) == midnight
      midnight += F64(days)
      expect parse("{index + 1}/{days}/{year} 0:00", :excel) == midnight - 1.0
      expect parse("{index + 1}/{days + 1}/{year} 0:00", :excel) is none
    }
  }
}

test "an Excel time is read to the second, on either clock" {
  (am, pm) = each(("AM", "PM"), ("a.m", "p.m"), ("A.M.", "P.M."))
  for hour in 0..24 {
    expected = j2000 + 1h * (hour - 12) + 7m + 59s
    half = if hour < 12 { am } else { pm }
    expect parse_excel("1/1/2000 {hour}:07:59") == expected
    expect parse_excel("1/1/2000 {(hour + 11) % 12 + 1}:07:59 {half}") == expected
    expect (parse_excel("1/1/2000 {hour}:07 {am}") is none) == (hour == 0 or hour > 12)
  }
}

test "a time that has lost digits doesn't pass unremarked" {
  expect severities(problems("2450702.", :jd, j2000)) == [:warning]
  expect severities(problems("1/1/1999 12:5", :excel, j2000)) == [:error]
}

test "a date that's cut short only passes unremarked if it's still a whole date" {
  (format, text, whole_sizes) = each(
    (DateFormat.jd, "2450702.125", [9, 10, 11]),
    (DateFormat.hjd, "2450702.000", [9, 10, 11]),
    (DateFormat.excel, "9/10/1997 2:57:42 PM", [14, 17, 20]),
    (DateFormat.excel, "12/31/1999 11:05:09 AM", [16, 19, 22]),
  )
  for size in 0..=text.size {
    start = text.first_bytes(size)
    if not start.ends_with(" ") {  // A field is trimmed before it's judged.
      expect problems(start, format, j2000).is_empty() == whole_sizes.has(size)
    }
  }
}

test "minutes and seconds have two digits each" {
  (minutes, seconds) = (each("", "5", "05", "005"), each("", ":", ":7", ":07", ":007"))
  expect (parse("1/1/1999 1:{minutes}{seconds}{each("", " PM")}", :excel) is not none)
    == (minutes == "05" and seconds is "" | ":07")
}

test "a time is the same however it's written, and differs by its last digit" {
  (format, text, same, other) = each(
    (DateFormat.jd, "2460702.12", "+02460702.1200", "2460702.1200000000001"),
    (DateFormat.hjd, "2460700", "2460700.0", "2460700.01"),
    (DateFormat.excel, "1/26/2025 2:52 PM", "01/26/2025 14:52:00", "1/26/2025 2:52:01 PM"),
    (DateFormat.excel, "1/26/2025 12:00 AM", "1/26/2025 0:00", "1/26/2025 12:00"),
  )
  expect canonical(text, format) == canonical(same, format)
  expect canonical(text, format) != canonical(other, format)
}
