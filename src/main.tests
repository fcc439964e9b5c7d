// These tests run the real main on a simulated machine.
import server/scenarios { CommandResult, run_command, write_file }
import ./helpers { header_text }

const good_row =
  "SS CYG,2450702.1234,11.235,0.003,V,NO,STD,105,10.593,110,11.090,1.561,na,X16382L,na"

fn with_tool(scene: fn()) { scenarios.run(main, autostart: false, scene) }

test "problems are listed by line, from a file or standard input" with scenarios {
  report = "# fine\n\n# \u{7}\n{header_text()}{good_row}"
  stdout = """
    line 2: warning: the line is blank; remove it, or begin it with #
    line 3: error: the line has a control character
    Failed: 1 error, 1 warning

    """
  with_tool(() => {
    write_file("report.txt", report)
    expect run_command("report.txt") == CommandResult { exit_code: 1, stdout }
    expect run_command("", input: report) == CommandResult { exit_code: 1, stdout }
    expect run_command("-", input: report) == CommandResult { exit_code: 1, stdout }
  })
}

test "a report that can't be read gets no verdict" with scenarios {
  with_tool(() => {
    expect run_command("x")
      == CommandResult { exit_code: 2, stderr: "starcheck: \"x\": no such file or folder\n" }
  })
}

test "a report saved on Windows passes" with scenarios {
  report = "\u{feff}{header_text()}{good_row}\n".replace("\n", "\r\n")
  with_tool(() => {
    expect run_command("", input: report)
      == CommandResult { stdout: "Passed: 0 errors, 0 warnings\n" }
  })
}

test "a missing parameter is reported once, at the first row" with scenarios {
  report = "{header_text().replace("#DELIM=,\n", "")}{good_row}\n{good_row}\n"
  stdout = """
    line 5: error: a #DELIM= line is needed before the first row
    Failed: 1 error, 0 warnings

    """
  with_tool(() => {
    expect run_command("", input: report) == CommandResult { exit_code: 1, stdout }
  })
}

test "a report with no rows fails" with scenarios {
  report = each("", header_text())
  with_tool(() => {
    outcome = run_command("", input: report)
    expect outcome.exit_code == 1
    expect outcome.stdout.contains("end of report: error: the report has no rows\n")
  })
}
