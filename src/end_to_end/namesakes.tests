// Tests that have the same name, or nearly, and how they differ from retries.
import server/scenarios
import ../main { run_on }
import ../models/listings { CaseName, Listing, Outcome, expected_section, report_of }
import ./elements { accepts, rejects, testcase, testsuite, testsuites }
import ./printed { section_size }

test "a broken test is a new failure, though others with its title pass" with scenarios {
  works = `<testcase name="exports a default" classname="test"/>`
  broken = `<testcase name="exports a default" classname="test">`
    + `<failure type="testCodeFailure" message="cart has no default"/></testcase>`
  ran = run_on(
    ["<testsuites>{works}{works}{works}{works}</testsuites>"],
    ["<testsuites>{works}{broken}{works}{works}</testsuites>"],
  )
  expect ran.exit_code == 1
  expect ran.stdout == """
    Your build has 1 new failure, from 1 likely cause.

    NEW FAILURES (1)

      1. testCodeFailure: cart has no default
         1 failed:
           - exports a default #2

    ALL TESTS (4: 4 on main, 4 in yours)
      New failures            1
      Still passing           3

    """
}

test "a name that's shared on main is shared in your build too" with scenarios {
  ran = run_on([testsuite("form", [accepts, accepts])], [testsuite("form", [rejects, accepts])])
  expect ran.exit_code == 1
  expect ran.stdout == """
    Your build has 1 new failure, from 1 likely cause.

    NEW FAILURES (1)

      1. no such field
         1 failed:
           - form > accepts

    ALL TESTS (2: 2 on main, 2 in yours)
      New failures            1
      Still passing           1

    """
}

test "namesakes that were deleted have disappeared" with scenarios {
  ran = run_on([testsuite("form", [accepts, accepts, accepts])], [testsuite("form", [accepts])])
  expect ran.exit_code == 4
  expect ran.stdout == """
    No new failures, but 2 tests need a look.

    DISAPPEARED (2)
      - form > accepts #2
      - form > accepts #3

    ALL TESTS (3: 3 on main, 1 in yours)
      Disappeared             2
      Still passing           1

    """
}

test "deleting a failing namesake isn't a fix" with scenarios {
  ran = run_on(
    [testsuite("form", [accepts, rejects, accepts])],
    [testsuite("form", [accepts, accepts])],
  )
  expect ran.exit_code == 4
  expect ran.stdout == """
    No new failures, but 1 test needs a look.

    DISAPPEARED (1)
      - form > accepts #3

    PASSING AFTER A CHANGE (1)
      - form > accepts #2  (failed on main)

    ALL TESTS (3: 3 on main, 2 in yours)
      Disappeared             1
      Passing after a change  1
      Still passing           1

    """
}

test "a namesake that fails in both builds is still failing" with scenarios {
  ran = run_on([testsuite("form", [accepts, rejects])], [testsuite("form", [accepts, rejects])])
  expect ran.exit_code == 0
  expect ran.stdout == """
    No new failures.

    ALL TESTS (2: 2 on main, 2 in yours)
      Still failing           1
      Still passing           1

    """
}

test "failures and then a pass are one flaky test" with scenarios {
  ran = run_on([testsuite("form", [accepts])], [testsuite("form", [rejects, rejects, accepts])])
  expect ran.exit_code == 0
  expect ran.stdout == """
    No new failures.

    FLAKY (1)
      - form > accepts  (passed on main, flaky in yours)

    ALL TESTS (1: 1 on main, 1 in yours)
      Flaky                   1

    """
}

test "across a folder's files, listings with the same number are retries" with scenarios {
  submits = `<testcase name="submits"/>`
  times_out = `<testcase name="submits"><failure message="timed out"/></testcase>`
  ran = run_on(
    [testsuite("form", [accepts, accepts, submits])],
    [
      testsuite("form", [accepts, rejects, submits]),
      testsuite("form", [accepts, accepts, times_out]),
    ],
  )
  expect ran.exit_code == 0
  expect ran.stdout == """
    No new failures.

    FLAKY (2)
      - form > accepts #2  (passed on main, flaky in yours)
      - form > submits  (passed on main, flaky in yours)

    ALL TESTS (3: 3 on main, 3 in yours)
      Flaky                   2
      Still passing           1

    """
}

// This goes by what the developer did, and not by the rule that tells namesakes from retries.
type Change = keeps | breaks | skips | deletes

test "whatever I do to tests that passed on main is reported, whatever they're called" (
  tests: List<(CaseName, Change)>,
) with scenarios {
  var before = List<Listing>(), now = List<Listing>()
  for (name, change) in tests {
    case = Listing { suite: :cart, name, outcome: :passes }
    before.push(case)
    match change {
      :keeps => now.push(case)
      :breaks => now.push(Listing { ..case, outcome: :breaks })
      :skips => now.push(Listing { ..case, outcome: :skips })
      :deletes => {}
    }
  }

  broken = tests.count(((_, change)) => change == :breaks)
  stopped = tests.count(((_, change)) => change is :skips | :deletes)
  ran = run_on([report_of(before)], [report_of(now)])
  expect ran.stdout.contains(
    "ALL TESTS ({before.size}: {before.size} on main, {now.size} in yours)"
  )
  if broken > 0 {
    expect ran.exit_code == 1 and ran.stdout.contains("NEW FAILURES ({broken})")
  } else if stopped > 0 {
    expect ran.exit_code == 4 and ran.stdout.starts_with("No new failures, but {stopped} test")
  } else {
    expect ran.exit_code == 0
  }
}

const submits_a_form = `<testcase name="submits a form"/>`

test "a broken namesake is a new failure in a suite that was renamed" with scenarios {
  ran = run_on(
    [testsuite("form", [accepts, accepts, submits_a_form])],
    [testsuite("the form", [rejects, accepts, submits_a_form])],
  )
  expect ran.exit_code == 1
  expect ran.stdout == """
    Your build has 1 new failure, from 1 likely cause.

    NEW FAILURES (1)

      1. no such field
         1 failed:
           - the form > accepts  (was form > accepts)

    OTHERS THAT WERE MOVED, RENAMED OR GIVEN NEW PARAMETERS (2)
      - the form > accepts #2  (was form > accepts #2)
      - the form > submits a form  (was form > submits a form)

    ALL TESTS (3: 3 on main, 3 in yours)
      New failures            1
      Still passing           2

    """
}

test "a name that's shared in my renamed suite is shared on main" with scenarios {
  ran = run_on(
    [testsuite("form", [rejects, accepts, submits_a_form])],
    [testsuite("the form", [accepts, accepts, submits_a_form])],
  )
  expect ran.exit_code == 0
  expect ran.stdout == """
    No new failures.

    PASSING AFTER A CHANGE (1)
      - the form > accepts  (failed on main; was form > accepts)

    OTHERS THAT WERE MOVED, RENAMED OR GIVEN NEW PARAMETERS (2)
      - the form > accepts #2  (was form > accepts #2)
      - the form > submits a form  (was form > submits a form)

    ALL TESTS (3: 3 on main, 3 in yours)
      Passing after a change  1
      Still passing           2

    """
}

test "if a renamed suite can't be followed, its namesakes are gone, so all isn't well"
    with scenarios {
  bystander = testsuite("cart", [accepts])
  ran = run_on(
    [testsuite("form", [accepts, accepts]) + bystander],
    [testsuite("login", [rejects, accepts]) + bystander],
  )
  expect ran.exit_code == 4 and ran.stdout.contains("DISAPPEARED (2)")
}

// Ways to change what a test is called, by replacing a part of its report.
table Edit  | before: Str    | now: Str          | is_followed: Bool {
  suite     | "shop.Cart"    | "shop.TheCart"    | true
  title     | "pays by card" | "pays by a card"  | true
  parameter | "[eur]"        | "[eur-net]"       | true
  file      | "cart.js"      | "cart.ts"         | true
  rewrite   | "pays by"      | "takes no stolen" | false
}

fn edited_report(listings: [Listing], edits: [Edit]) -> Text {
  var xml = "<testsuite file='cart.js'>{report_of(listings)}</testsuite>"
  for change in edits { xml = xml.replace(change.before, change.now) }
  xml
}

test "no move, rename or new parameter lets a passing namesake hide a test that I broke" (
  tests: List<(Bool, Bool)>,
  edits: List<Edit>,
) with scenarios {
  var before = List<Listing>(), now = List<Listing>()
  for (has_parameter, breaks) in tests {
    case = Listing {
      suite: :cart,
      name: if has_parameter { :euros } else { :pays },
      outcome: :passes,
    }

    before.push(case)
    now.push(if breaks { Listing { ..case, outcome: :breaks } } else { case })
  }

  broken = now.count(case => case.outcome == :breaks)
  ran = run_on([edited_report(before, [])], [edited_report(now, edits)])
  if broken > 0 { expect ran.exit_code != 0 }
  if edits.all(change => change.is_followed) {
    expect ran.stdout.contains("ALL TESTS ({now.size}: {now.size} on main, {now.size} in yours)")
    expect section_size(ran.stdout, "NEW FAILURES") == broken
  }
}

test "a broken test is a new failure, though a title with one more space passes" with scenarios {
  before = """
    <testsuite name="names">
      <testcase name="rejects "/>
    </testsuite>
    """
  now = """
    <testsuite name="names">
      <testcase name="rejects "><failure message="an empty name was accepted"></failure></testcase>
      <testcase name="rejects  "/>
    </testsuite>
    """
  ran = run_on([testsuites(before)], [testsuites(now)])
  expect ran.exit_code == 1
  expect ran.stdout == """
    Your build has 1 new failure, from 1 likely cause.

    NEW FAILURES (1)

      1. an empty name was accepted
         1 failed:
           - names > rejects

    ALL TESTS (2: 1 on main, 2 in yours)
      New failures            1
      Newly passing           1

    """
}

table Padding | text: Str {
  nothing     | ""
  space       | " "
  two_spaces  | "  "
  tab         | "&#9;"
}

// A test that both builds list. Its title is a word, or nothing, between two paddings.
data Padded { start: Padding, has_word: Bool, end: Padding, before: Outcome, now: Outcome }

fn Padded.title(self) -> Text {
  "{@start.text}{if @has_word { "rejects" } else { "" }}{@end.text}"
}

fn Padded.xml(self, outcome: Outcome) -> Text { testcase(@title(), outcome.xml) }

test "tests whose titles differ at all are judged apart, and their outer spaces aren't printed" (
  drawn: List<Padded>,
) with scenarios {
  tests = drawn.group_by(test => test.title()).values().map(alike => alike[0])
  ran = run_on(
    [testsuite("names", tests.map(test => test.xml(test.before)))],
    [testsuite("names", tests.map(test => test.xml(test.now)))],
    "--all",
  )
  has_blocker = tests.any(test => not test.has_word and test.now.has_failure)
  sections = tests.map(test => {
    section = expected_section([test.before], [test.now], true)
    if has_blocker and section == "NEWLY SKIPPED" { "BLOCKED BY A FAILURE" } else { section }
  })

  for section in sections {
    expect section_size(ran.stdout, section) == sections.count(other => other == section)
  }

  expect ran.stdout.lines().count(line => line.cut_text("  (").0.ends_with("- names > rejects"))
    == tests.count(test => test.has_word)
}
