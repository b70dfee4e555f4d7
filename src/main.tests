// These tests run the real main on a simulated machine.
import server/scenarios { CommandResult, run_command, start_command }

const passing = `<testsuite name="s"><testcase name="a"/></testsuite>`

const failing =
  `<testsuite name="s"><testcase name="a"><failure message="no"/></testcase></testsuite>`

fn with_reports(scene: fn()) {
  files: List<(Str, [u8])> = [
    ("pass.xml", passing),
    ("fail.xml", failing),
    ("none.xml", "<testsuites/>"),
    ("cut.xml", `<testsuite name="s"><testcase name="a"/>`),
    ("retried/1/report.xml", failing),
    ("retried/2/report.XML", passing),
    ("retried/coverage.xml", "<coverage/>"),
    ("retried/log.txt", "<"),
    ("crashed/a.xml", passing),
    ("crashed/b.xml", ""),
    ("other/coverage.xml", "<coverage/>"),
  ]
  scenarios.run(main, autostart: false, files: files, scene)
}

fn outcome(arguments: Str) -> Text {
  ran = run_command(arguments)
  "{ran.exit_code} {ran.stdout.cut('\n').0}{ran.stderr}"
}

test "the first line and the exit code give the verdict" with scenarios {
  with_reports(() => {
    expect outcome("fail.xml pass.xml") == "0 No new failures."
    expect outcome("pass.xml fail.xml") == "1 Your build has 1 new failure, from 1 likely cause."
    expect outcome("pass.xml none.xml") == "4 No new failures, but 1 test needs a look."
    expect run_command("--all pass.xml pass.xml").stdout.contains("STILL PASSING (1)\n  - s > a\n")
  })
}

test "a folder's reports are one build, so a test that's in two of them was retried"
    with scenarios {
  with_reports(() => {
    expect run_command("pass.xml retried").stdout.contains("(passed on main, flaky in yours)")
  })
}

test "input that can't be read is refused, and nothing is compared" with scenarios {
  with_reports(() => {
    expect outcome("x pass.xml") == "2 what-broke: x: no such file or folder\n"
    expect outcome("pass.xml cut.xml")
      == "2 what-broke: cut.xml: the file ends inside <testsuite>, on line 1, column 41\n"
    expect outcome("pass.xml crashed/")
      == "2 what-broke: crashed/b.xml: the file is empty, or isn't XML\n"
    expect outcome("pass.xml other") == "2 what-broke: other: it has no JUnit reports\n"
    expect outcome("pass.xml other/coverage.xml")
      == "2 what-broke: other/coverage.xml: this XML isn't a JUnit report\n"
    expect run_command("pass.xml").exit_code == 2
  })
}

test "a reader that goes away doesn't change the verdict" with scenarios {
  with_reports(() => {
    process = start_command("pass.xml fail.xml")
    process.close_output()
    expect process.wait_for_exit(1m) == 1
  })
}

const example_main: [u8] = embed "../example/main.xml"
const example_yours: [u8] = embed "../example/yours.xml"
const example_report: [u8] = embed "../example/report.txt"

test "the example gives its whole report" with scenarios {
  files = [("main.xml", example_main), ("yours.xml", example_yours)]
  scenarios.run(main, autostart: false, files: files, () => {
    expect run_command("main.xml yours.xml")
      == CommandResult { exit_code: 1, stdout: example_report.utf8_lossy() }
  })
}
