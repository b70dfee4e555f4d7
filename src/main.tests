// These tests run the real main on a simulated machine, to try its command line, its examples and
// the input that it refuses. Those in end_to_end/ do the same for one subject in each file.
import server/scenarios { CommandResult, run_command, start_command, write_file }
import ./end_to_end/elements { accepts, rejects, testcase, testsuite, testsuites }
import ./samples { diff_adding }

// Runs the command on two builds, each given as its reports. Several of them make a folder.
pub fn run_on(
  main_reports: [Text],
  your_reports: [Text],
  options: Str = "",
  diff: Str? = none,
) -> CommandResult {
  var ran = CommandResult { exit_code: 0 }
  scenarios.run(main, autostart: false, () => {
    var arguments = "{write_build("main", main_reports)} {write_build("yours", your_reports)}"
    if diff is some(contents) {
      write_file("change.diff", contents)
      arguments.add(" --diff change.diff")
    }

    ran = run_command("{options} {arguments}".trim())
  })

  ran
}

fn write_build(name: Str, reports: [Text]) -> Text {
  if reports is [only] {
    write_file("{name}.xml", only)
    return "{name}.xml"
  }

  for index, contents in reports { write_file("{name}/{index + 1}.xml", contents) }
  name
}

const passing = `<testsuite name="s"><testcase name="a"/></testsuite>`

const failing =
  `<testsuite name="s"><testcase name="a"><failure message="no"/></testcase></testsuite>`

fn with_reports(scene: fn()) {
  files: List<(Str, [u8])> = [
    ("pass.xml", passing),
    ("fail.xml", failing),
    ("none.xml", "<testsuites/>"),
    ("cut.xml", `<testsuite name="s"><testcase name="a"/>`),
    ("retried/1/report.xml", failing),
    ("retried/2/report.XML", passing),
    ("retried/coverage.xml", "<coverage/>"),
    ("retried/log.txt", "<"),
    ("crashed/a.xml", passing),
    ("crashed/b.xml", ""),
    ("other/coverage.xml", "<coverage/>"),
  ]
  scenarios.run(main, autostart: false, files: files, scene)
}

fn outcome(arguments: Str) -> Text {
  ran = run_command(arguments)
  "{ran.exit_code} {ran.stdout.cut('\n').0}{ran.stderr}"
}

test "the first line and the exit code give the verdict" with scenarios {
  with_reports(() => {
    expect outcome("fail.xml pass.xml") == "0 No new failures."
    expect outcome("pass.xml fail.xml") == "1 Your build has 1 new failure, from 1 likely cause."
    expect outcome("pass.xml none.xml") == "4 No new failures, but 1 test needs a look."
    expect run_command("--all pass.xml pass.xml").stdout.contains("STILL PASSING (1)\n  - s > a\n")
  })
}

test "a folder's reports are one build, so a test that's in two of them was retried"
    with scenarios {
  with_reports(() => {
    expect run_command("pass.xml retried").stdout.contains("(passed on main, flaky in yours)")
  })
}

test "a folder's other files are passed over, a rerun isn't the cause, and a long list is cut"
    with scenarios {
  gone = "apple banana cherry damson elder fig grape haw jujube kiwi lemon mango".words().list()
  before = testsuite("stock", gone.map(title => testcase(title)) + [testcase("counts")])
  failures = `<failure message="the shelf is locked"/><rerunFailure message="the shelf is gone"/>`
  scenarios.run(main, autostart: false, () => {
    write_file("main.xml", testsuites(before))
    write_file("yours/1/report.xml", testsuites(testcase("stock > counts", failures)))
    write_file("yours/coverage.xml", "<coverage/>\n")
    write_file("yours/log.txt", "<\n")
    ran = run_command("main.xml yours")
    expect ran.exit_code == 1
    expect ran.stdout == """
      Your build has 1 new failure, from 1 likely cause.

      NEW FAILURES (1)

        1. the shelf is locked
           1 failed:
             - stock > counts

      DISAPPEARED (12)
        - stock > apple
        - stock > banana
        - stock > cherry
        - stock > damson
        - stock > elder
        - stock > fig
        - stock > grape
        - stock > haw
        - stock > jujube
        - stock > kiwi
          and 2 more (--all lists them)

      ALL TESTS (13: 13 on main, 1 in yours)
        New failures             1
        Disappeared             12

      """
  })
}

test "input that can't be read is refused, and nothing is compared" with scenarios {
  with_reports(() => {
    expect outcome("x pass.xml") == "2 what-broke: x: no such file or folder\n"
    expect outcome("pass.xml cut.xml")
      == "2 what-broke: cut.xml: the file ends inside <testsuite>, on line 1, column 41\n"
    expect outcome("pass.xml crashed/")
      == "2 what-broke: crashed/b.xml: the file is empty, or isn't XML\n"
    expect outcome("pass.xml other") == "2 what-broke: other: it has no JUnit reports\n"
    expect outcome("pass.xml other/coverage.xml")
      == "2 what-broke: other/coverage.xml: this XML isn't a JUnit report\n"
    expect run_command("pass.xml").exit_code == 2
  })
}

test "a reader that goes away doesn't change the verdict" with scenarios {
  with_reports(() => {
    process = start_command("pass.xml fail.xml")
    process.close_output()
    expect process.wait_for_exit(1m) == 1
  })
}

const example_main: [u8] = embed "../example/main.xml"
const example_yours: [u8] = embed "../example/yours.xml"
const example_report: [u8] = embed "../example/report.txt"

test "the example gives its whole report" with scenarios {
  files = [("main.xml", example_main), ("yours.xml", example_yours)]
  scenarios.run(main, autostart: false, files: files, () => {
    expect run_command("main.xml yours.xml")
      == CommandResult { exit_code: 1, stdout: example_report.utf8_lossy() }
  })
}

const traced_example: [(Str, [u8])] = embed "../example/traced/"
const traced_report: [u8] = embed "../example/traced/report.txt"

test "the example with a diff gives its whole report" with scenarios {
  scenarios.run(main, autostart: false, files: traced_example, () => {
    expect run_command("main.xml yours.xml --diff change.diff")
      == CommandResult { exit_code: 1, stdout: traced_report.utf8_lossy() }
  })
}

const readme: [u8] = embed "../README.md"

test "README.md shows each example's whole report" {
  shown = readme.utf8_lossy().replace("\n    ", "\n")
  expect shown.contains(example_report.utf8_lossy()) and shown.contains(traced_report.utf8_lossy())
}

test "a shard that's cut short stops the run, in either build" with scenarios {
  whole = [testsuite("form", [accepts]), testsuite("form", [rejects])]
  damaged = [testsuite("form", [accepts]), "{whole[1].trim_suffix("</testsuite>")}"]
  for ran in [run_on(whole, damaged), run_on(damaged, whole)] {
    expect ran.exit_code == 2 and ran.stdout == ""
    expect ran.stderr.contains("/2.xml: the file ends inside <testsuite>")
  }
}

test "a shard with a stray line before its report stops the run" with scenarios {
  ran = run_on(
    [testsuite("form", [])],
    [testsuite("form", []), "at Object.<anonymous> (a.js:1:1)\n{testsuite("form", [rejects])}"],
  )
  expect ran.exit_code == 2 and ran.stderr.contains("yours/2.xml: ")
}

test "a report with a test inside another is refused by name" with scenarios {
  before = """
    <testsuite name="cart">
      <testcase name="totals"/>
    </testsuite>
    """
  now = """
    <testsuite name="cart">
      <testcase name="totals">
        <testcase name="with tax"><failure message="wrong total"></failure></testcase>
      </testcase>
    </testsuite>
    """
  ran = run_on([testsuites(before)], [testsuites(now)])
  expect ran.exit_code == 2 and ran.stdout == ""
  expect ran.stderr.starts_with("what-broke: yours.xml: ")
}

test "main's reports aren't taken for my retries when they're inside my folder" with scenarios {
  with_reports(() => {
    expect outcome("retried/2 retried")
      == "2 what-broke: retried/2 is inside retried, so it would count toward both builds\n"
    write_file("reports/main/a.xml", passing)
    write_file("reports/a.xml", failing)
    expect outcome("reports/main reports")
      == "2 what-broke: reports/main is inside reports, so it would count toward both builds\n"
  })
}

// Each spelling of a path, and what it leads to.
const sources: List<(Text, Text)> = [
  ("fail.xml", "fail.xml"),
  ("retried", "retried"),
  ("./retried/", "retried"),
  ("retried/1", "retried/1"),
  ("retried/1/report.xml", "retried/1/report.xml"),
  ("./retried/2/report.XML", "retried/2/report.XML"),
  ("retried-again", "retried-again"),
]

test "two builds are refused just when one is a part of the other" with scenarios {
  with_reports(() => {
    write_file("retried-again/report.xml", passing)
    for (main_source, main_path) in sources {
      for (your_source, your_path) in sources {
        is_nested = main_path.starts_with("{your_path}/") or your_path.starts_with("{main_path}/")
        expect (run_command("{main_source} {your_source}").exit_code == 2) == is_nested
      }
    }
  })
}

const fails_in_cart =
  `<testsuite><testcase name="a"><error>at f (/me/cart.js:3:1)</error></testcase></testsuite>`

test "a diff is read from a file or from standard input, even as PowerShell writes it"
    with scenarios {
  with_reports(() => {
    diff = diff_adding("cart.js", 3)
    write_file("cart.xml", fails_in_cart)
    write_file("change.diff", diff)
    ran = run_command("--all cart.xml cart.xml --diff change.diff")
    expect ran.exit_code == 0 and ran.stdout.contains("  - a  (at cart.js:3, a line you changed)\n")
    expect run_command("--all cart.xml cart.xml --diff -", input: diff) == ran
    utf16: List<u8> = [0xff, 0xfe] + diff.bytes.flat_map(byte => [byte, 0])
    expect run_command("--all cart.xml cart.xml --diff -", input: utf16) == ran
    expect run_command("--all cart.xml cart.xml --diff -") == run_command("--all cart.xml cart.xml")
  })
}

test "a diff that's unreadable, isn't one or is cut short is named, and there's no report"
    with scenarios {
  with_reports(() => {
    write_file("change.diff", diff_adding("cart.js", 3).trim_suffix("+now\n"))
    write_file("names.txt", "src/cart.js\ntest/cart.test.js\n")
    for (source, message) in [
      ("x", "x: no such file or folder"),
      ("retried", "retried: it's a folder"),
      ("change.diff", "change.diff: a hunk is cut short"),
      ("names.txt", "names.txt: this isn't a diff"),
      ("-", "standard input: this isn't a diff"),
    ] {
      expect run_command("pass.xml fail.xml --diff {source}", input: "cart.js\n")
        == CommandResult { exit_code: 2, stderr: "what-broke: {message}\n" }
    }
  })
}
