// These tests run the real main on a simulated machine.
import server/scenarios { CommandResult, run_command, write_file }

fn with_tool(scene: fn()) { scenarios.run(main, autostart: false, scene) }

test "problems are listed by line, from a file or standard input" with scenarios {
  report = "# fine\n\n# \u{7}\n"
  stdout = """
    line 2: warning: the line is blank; remove it, or begin it with #
    line 3: error: the line has a control character
    Failed: 1 error, 1 warning

    """
  with_tool(() => {
    write_file("report.txt", report)
    expect run_command("report.txt") == CommandResult { exit_code: 1, stdout }
    expect run_command("", input: report) == CommandResult { exit_code: 1, stdout }
    expect run_command("-", input: report) == CommandResult { exit_code: 1, stdout }
  })
}

test "a report that can't be read gets no verdict" with scenarios {
  with_tool(() => {
    expect run_command("x")
      == CommandResult { exit_code: 2, stderr: "starcheck: \"x\": no such file or folder\n" }
  })
}
