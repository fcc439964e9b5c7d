// A model of --compare. Magnitudes are in thousandths, and a missing one is none.
import random
import server/scenarios { CommandResult }
import ../helpers { header_text }
import ../main { run }
import ./choices { Choice, drawn, figure }

with scenarios

data Frame {
  line: Int,
  observer: Choice,
  format: Choice,
  star: Choice,
  filter: Choice,
  time: Int,
  brightness: Choice,
  comparison_name: Choice,
  check_name: Choice,
  value: Int?,
}

// Adds a row to the report, and returns it if it takes part.
fn add_frame(edit report: Text, edit rng: random.Rng) -> Frame? {
  observer = drawn(edit rng, [("TST01", 1), ("tst01", 1), ("Tst01", 1), ("B", 2), ("?", none)])
  format = drawn(edit rng, [("JD", 1), ("jd", 1), ("HJD", 2), ("EXCEL", 3), ("MJD", none)])
  star = drawn(edit rng, [("SS CYG", 1), ("ss Cyg", 1), ("U GEM", 2)])
  filter = drawn(edit rng, [("V", 1), ("v", 1), ("B", 2)])
  brightness = drawn(edit rng, [("14.5", 1), ("14.50", 1), ("<14.5", 2), ("< 14.50", 2), ("9.", 3)])
  comparison_name =
    drawn(edit rng, [("c", 1), ("C", 1), ("d", 2), ("ENSEMBLE", 0), ("ensemble", 0)])
  comparison_magnitude =
    drawn(edit rng, [("10.9", 10_900), ("11.0005", 11_001), ("na", none), ("-99", none)])
  check_name = drawn(edit rng, [("k", 3), ("K", 3), ("D", 2), ("na", none)])
  check_magnitude = drawn(edit rng, [
    ("11", 11_000),
    ("11.0205", 11_021),
    ("11.1004", 11_100),
    ("11.1005", 11_101),
    ("10.8", 10_800),
    ("-7.0005", -7_001),
    ("99.999", none),
  ])
  transformed = drawn(edit rng, [("NO", 1), ("no", 1), ("YES", 1), ("MAYBE", none)])

  time = rng.below(20)
  date = if format.text == "EXCEL" {
    ["9/10/1997 2:{time + 10} PM", "09/10/1997 14:{time + 10}:00"][rng.below(2)]
  } else {
    "2450702.{time + 10}{"0".repeat(rng.below(2))}"
  }

  is_ensemble = comparison_name.meaning == 0
  comparison = "{comparison_name.text},{if is_ensemble { "na" } else { comparison_magnitude.text }}"
  report.add("#OBSCODE={observer.text}\n#DATE={format.text}\n")
  report.add("{star.text},{date},{brightness.text},na,{filter.text},{transformed.text},STD,")
  report.add("{comparison},{check_name.text},{check_magnitude.text},na,na,X1,na\n")
  if observer.meaning is none or format.meaning is none or transformed.meaning is none {
    return none
  }

  if is_ensemble and check_name.meaning is none { return none }

  var value: Int? = none
  if check_name.meaning is not none and check_name.meaning != comparison_name.meaning {
    zero: Int? = if is_ensemble { 0 } else { comparison_magnitude.meaning }
    if zero is some(low) and check_magnitude.meaning is some(high) { value = high - low }
  }

  line = report.count("\n")
  Frame {
    line,
    observer,
    format,
    star,
    filter,
    time,
    brightness,
    comparison_name,
    check_name,
    value,
  }
}

fn Frame.observation(self) -> List<Int?> {
  [@observer.meaning, @star.meaning, @filter.meaning, @format.meaning, @time]
}

fn Frame.series(self) -> List<Int?> {
  [@observer.meaning, @star.meaning, @filter.meaning, @comparison_name.meaning, @check_name.meaning]
}

// Returns the warnings, and the series' lines.
fn modeled_comparison(frames: [Frame]) -> (List<Text>, List<Text>) {
  earlier_rows = frames.map(frame => {
    frames.filter(other => other.line < frame.line and other.observation() == frame.observation())
  })

  repeated = List.filled_by(frames.size, at => {
    earlier_rows[at].first_where(it => it.brightness.meaning == frames[at].brightness.meaning)?.line
  })

  var kept = List<Frame>(), warnings = List<Text>(), summaries = List<Text>()
  for at, frame in frames {
    if repeated[at] is none and frame.value is not none { kept.push(frame) }
  }

  for at, frame in frames {
    start = "line {frame.line}: warning:"
    if repeated[at] is some(line) {
      warnings.push("{start} the row repeats line {line}")
      continue
    }

    if earlier_rows[at].first() is some(other) {
      texts = "\"{frame.brightness.text}\" conflicts with \"{other.brightness.text}\""
      warnings.push("{start} MAG {texts} on line {other.line}")
    }

    value = frame.value else continue
    series = kept.filter(other => other.series() == frame.series())
    values = series.filter_map(other => other.value)
    median = values.sorted()[values.size / 2]
    scatter = values.map(other => (other - median).abs()).sorted()[values.size / 2]
    name = "series from line {series[0].line}"
    if value - median > max(100, 5 * scatter) {
      warnings.push(
        "{start} the check star is {figure(value - median)} fainter than usual in the {name}"
      )
    } else if median - value > max(100, 5 * scatter) {
      warnings.push(
        "{start} the check star is {figure(median - value)} brighter than usual in the {name}"
      )
    }

    if series[0].line != frame.line or series.size == 1 { continue }
    if scatter > 100 {
      warnings.push("{start} the check star scatters by {figure(scatter)} in the {name}")
    }

    is_ensemble = frame.comparison_name.meaning == 0
    reference = if is_ensemble { "an ensemble" } else { "\"{frame.comparison_name.text}\"" }
    subject = "\"{frame.star.text}\" in \"{frame.filter.text}\""
    figures = "{series.size} rows, median {figure(median)}, scatter {figure(scatter)}"
    summaries.push(
      "{name}: {subject}, check star \"{frame.check_name.text}\" against {reference}: {figures}"
    )
  }

  (warnings, summaries)
}

test "--compare adds just what the model does, and changes nothing else" (seed: u32) {
  var rng = random.new(u64(seed)), report = header_text(), frames = List<Frame>()
  for _ in 0..=rng.below(80) {
    if add_frame(edit report, edit rng) is some(frame) { frames.push(frame) }
  }

  (warnings, summaries) = modeled_comparison(frames)
  arguments = if seed % 2 == 0 { "" } else { "--rows " }
  plain = run(arguments.trim(), report)
  lines = plain.stdout.lines().map(line => "{line}")
  (problems, summary) = (lines[..lines.size - 2], lines[lines.size - 2])
  count = problems.count(line => line.contains(": warning: ")) + warnings.size
  verdict = "{lines[lines.size - 1].cut(',').0}, {count.with_noun("warning")}"
  stdout = (problems + warnings + summaries + [summary, verdict, ""]).join("\n")
  expect run("{arguments}--compare", report) == CommandResult { ..plain, stdout }
}
