// README.md's examples run as they're shown.
import server/scenarios
import ../main { run }

with scenarios

const readme: [u8] = embed "../../README.md"
const report: [u8] = embed "../../examples/report.txt"
const night: [u8] = embed "../../examples/night.txt"

fn is_shown(text: Str) -> Bool {
  readme.contains("\n\n{text.lines().map(line => "    {line}\n").join("")}\n")
}

test "README.md shows each example's report, and all that it prints" {
  files = [("examples/report.txt", report), ("examples/night.txt", night)]
  arguments =
    each("examples/report.txt", "--compare examples/night.txt", "--range examples/night.txt")
  expect is_shown("$ tmp/starcheck {arguments}\n{run(arguments, files: files).stdout}")
  expect is_shown(report.utf8_lossy()) and is_shown(night.utf8_lossy())
}
