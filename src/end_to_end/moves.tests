// Tests that are followed to another suite by their titles.
import server/scenarios
import ../main { run_on }
import ../models/listings { Outcome, expected_section }
import ./elements { testcase, testsuites }
import ./printed { test_lines }

test "a moved test is followed, though one that stays differs only by a parameter" with scenarios {
  before = """
    <testsuite name="users">
      <testcase name="returns 200"/>
      <testcase name="returns 404"><failure message="no route"></failure></testcase>
      <testcase name="adds[1]"/>
      <testcase name="adds[usd]"/>
    </testsuite>
    """
  now = """
    <testsuite name="users">
      <testcase name="returns 200"/>
      <testcase name="adds[1]"/>
    </testsuite>
    <testsuite name="errors">
      <testcase name="returns 404"><failure message="no route"></failure></testcase>
      <testcase name="adds[usd]"/>
    </testsuite>
    """
  ran = run_on([testsuites(before)], [testsuites(now)])
  expect ran.exit_code == 0
  expect ran.stdout == """
    No new failures.

    OTHERS THAT WERE MOVED, RENAMED OR GIVEN NEW PARAMETERS (2)
      - errors > returns 404  (was users > returns 404)
      - errors > adds[usd]  (was users > adds[usd])

    ALL TESTS (4: 4 on main, 4 in yours)
      Still failing           1
      Still passing           3

    """
}

test "a test that I moved and broke isn't taken for a failing case that I deleted" with scenarios {
  before = """
    <testsuite name="users">
      <testcase name="returns 404"><failure message="expected 1 to equal 2"></failure></testcase>
    </testsuite>
    <testsuite name="orders">
      <testcase name="returns 200"/>
    </testsuite>
    """
  now = """
    <testsuite name="users">
      <testcase name="returns 200"><failure message="expected 3 to equal 4"></failure></testcase>
    </testsuite>
    <testsuite name="orders">
      <testcase name="returns 201"/>
    </testsuite>
    """
  ran = run_on([testsuites(before)], [testsuites(now)])
  expect ran.exit_code == 1
  expect ran.stdout == """
    Your build has 1 new failure, from 1 likely cause.

    NEW FAILURES (1)

      1. expected 3 to equal 4
         1 failed in users:
           - users > returns 200  (was orders > returns 200)

    DISAPPEARED (1)
      - users > returns 404  (failed on main)

    ALL TESTS (3: 2 on main, 2 in yours)
      New failures            1
      Disappeared             1
      Newly passing           1

    """
}

// Titles that differ only in their parameters, in their style or by a word.
table Title         | text: Str {
  ok                | "returns 200"
  created           | "returns 201"
  missing           | "returns 404"
  missing_in_python | "test_returns 404"
  one               | "adds[1]"
  dollars           | "adds[usd]"
  number            | "404"
  position          | "[2] -"
  pays              | "pays by card"
  pays_renamed      | "pays by credit card"
}

table Home | suite: Str {
  users    | "users"
  orders   | "orders"
  errors   | "api > errors"
}

// Where a build has a test, and what it did there.
data Stay { home: Home, outcome: Outcome }

data Journey { title: Title, before: Stay?, now: Stay? }

fn Journey.xml(self, stay: Stay?) -> Text {
  if stay is some(found) {
    testcase("{found.home.suite} > {@title.text}", found.outcome.xml)
  } else {
    ""
  }
}

// This goes by what the developer did, and not by how tests are paired.
test "a test with a title of its own is judged by its own past, wherever I move it" (
  drawn: List<Journey>,
) with scenarios {
  tests = drawn.group_by(test => test.title).values().map(alike => alike[0])
  ran = run_on(
    [testsuites(tests.map(test => test.xml(test.before)).join(""))],
    [testsuites(tests.map(test => test.xml(test.now)).join(""))],
    "--all",
  )
  listed = test_lines(ran.stdout)
  for test in tests {
    (some(before), some(now)) = (test.before, test.now) else continue
    is_surely_one_test = before.home == now.home and test.title != :one  // That may be a position.
    section = expected_section([before.outcome], [now.outcome], is_surely_one_test)
    line = listed.first_where(each => each.label == "{now.home.suite} > {test.title.text}")
    expect line?.section == section
    expect line?.label_on_main() == "{before.home.suite} > {test.title.text}"
  }
}
