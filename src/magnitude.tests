import ./helpers { severities }

expect parse("11.230") == Magnitude { kind: :measurement, written: "11.230" }
expect parse("<14.50") == Magnitude { kind: :limit, written: "14.50" }
expect parse("< 14.5") == Magnitude { kind: :limit, written: "14.5" }
expect parse("<-0.5") == Magnitude { kind: :limit, written: "-0.5" }

test "measurements and limits are accepted alike" {
  expect problems(each("", "<") + each("14.5", "-1.46", "-5.0", "25.0")).is_empty()
}

test "a doubtful number is a warning" {
  expect severities(problems(each("", "<") + each("14", "99.999", "-5.001", "25.001")))
    == [:warning]
}

test "anything else is an error" {
  text = each("", "na", "<", "<na", "<<14.5", ">14.5", "<=14.5", "14.5<", "14.5:", "14,5")
  expect parse(text) is none
  expect severities(problems(text)) == [:error]
}

fn canonical_of(text: Str) -> CanonicalMagnitude {
  (parse(text) else panic("the MAG is valid")).canonical()
}

test "a MAG is the same however it's written, but a limit isn't a measurement" {
  expect canonical_of("14.5") == canonical_of(each("14.50", "+014.5"))
  expect canonical_of("<14.5") == canonical_of(each("<14.50", "< 14.5"))
  expect canonical_of("14.5") != canonical_of(each("<14.5", "-14.5", "14.501"))
}

test "a likely MAG is rounded by its digits" {
  (text, thousandths) = each(
    ("11.1995", 11_200),
    ("-1.0005", -1_001),
    ("24.9995", 25_000),
    ("-5.0", -5_000),
    ("+000000000000000000000009", 9_000),
  )
  expect parse(each("", "<", "< ") + text)?.likely_value()?.units == thousandths
}

test "a MAG has no likely value just when it's warned of as outside the range" {
  text = each("", "<") + each("25.", "-5.", "99.") + "0".repeat(each(0..20)) + each("0", "4")
  is_warned = problems(text).any(found => found.message.contains("outside the likely range"))
  expect (parse(text)?.likely_value() is none) == is_warned
}
