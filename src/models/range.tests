// A model of --range. A MAG stands for its thousandths, or for none if its row doesn't count.
import random
import server/scenarios { CommandResult }
import ../helpers { header_text }
import ../main { run }
import ./choices { Choice, drawn, figure }

with scenarios

data Sighting { line: Int, star: Choice, filter: Choice, value: Int, mark: Text }

// Adds a row to the report, and returns it if it counts.
fn add_sighting(edit report: Text, edit rng: random.Rng) -> Sighting? {
  star = drawn(edit rng, [("SS CYG", 1), ("ss Cyg", 1), ("SS CYGC", 2), ("SS  CYG", 3)])
  filter = drawn(edit rng, [("V", 1), ("v", 1), ("CV", 2)])
  transformed = drawn(edit rng, [("NO", 1), ("YES", 1), ("MAYBE", none), ("NO,NO", none)])
  mark = ["", "", "", "<"][rng.below(4)]
  brightness = drawn(edit rng, [
    ("11.2", 11_200),
    ("11.1995", 11_200),
    ("+11.2005", 11_201),
    (" 9", 9_000),
    ("-.0004", 0),
    ("-4.9995", -5_000),
    ("25.0", 25_000),
    ("25.0004", none),
    ("-5.0004", none),
    ("bright", none),
  ])

  report.add(["", "", "\n", "#OBSCODE=B\n", "#OBSCODE=?\n", "#DATE=HJD\n"][rng.below(6)])
  method = ["STD,105,10.593", "DIF,106,9.1", "STD,ENSEMBLE,na"][rng.below(3)]
  report.add("{star.text},2450702.{rng.below(9)},{mark}{brightness.text},na,{filter.text},")
  report.add("{transformed.text},{method},110,11.090,na,na,X1,na\n")
  if transformed.meaning is none { return none }
  Sighting { line: report.count("\n"), star, filter, value: try brightness.meaning, mark }
}

fn Sighting.shown(self) -> Text { "{@mark}{figure(@value)} on line {@line}" }

fn lowest_and_highest(sightings: [Sighting]) -> (Sighting, Sighting) {
  (
    sightings.sorted_by(it => (it.value, it.line))[0],
    sightings.sorted_by(it => (-it.value, it.line))[0],
  )
}

fn modeled_ranges(sightings: [Sighting]) -> List<Text> {
  var lines = List<Text>()
  for first in sightings {
    group = sightings.filter(other => {
      other.star.meaning == first.star.meaning and other.filter.meaning == first.filter.meaning
    })

    if group[0].line != first.line { continue }
    (measured, limits) = (group.filter(it => it.mark == ""), group.filter(it => it.mark == "<"))
    var line = "range of \"{first.star.text}\" in \"{first.filter.text}\": "
    if measured.is_empty() {
      line += "no measurements"
    } else {
      (brightest, faintest) = lowest_and_highest(measured)
      line += if measured.size == 1 { "1 row" } else { "{measured.size} rows" }
      line += ", brightest {brightest.shown()}, faintest {faintest.shown()}"
      line += ", span {figure(faintest.value - brightest.value)}"
    }

    if not limits.is_empty() {
      (lowest, highest) = lowest_and_highest(limits)
      line += if measured.is_empty() { "; " } else { "; also " }
      line += if limits.size == 1 { "1 limit" } else { "{limits.size} limits" }
      line += ", from {lowest.shown()} to {highest.shown()}"
    }

    lines.push(line)
  }

  lines
}

test "--range adds just what the model does, and changes nothing else" (seed: u32) {
  var rng = random.new(u64(seed)), report = header_text(), sightings = List<Sighting>()
  for _ in 0..rng.below(40) {
    if add_sighting(edit report, edit rng) is some(sighting) { sightings.push(sighting) }
  }

  arguments = ["", "--rows ", "--compare ", "--rows --compare "][rng.below(4)]
  plain = run(arguments.trim(), report)
  lines = plain.stdout.lines().map(line => "{line}")
  expected = lines[..lines.size - 2] + modeled_ranges(sightings) + lines[lines.size - 2..]
  expect run("{arguments}--range", report)
    == CommandResult { ..plain, stdout: expected.join("\n") + "\n" }
}
