// Failures that a report counts, but doesn't list.
import server/scenarios
import ../main { run_on }
import ./elements { testsuites }

test "a failure that Node counts but doesn't list is a new failure" with scenarios {
  suite = `<testsuite name="checkout" errors="0" tests="2" failures="0">`
    + `<testcase name="adds" classname="test"/><testcase name="pays" classname="test"/></testsuite>`
  ran = run_on(
    ["<testsuites>{suite}<!-- tests 3 --><!-- pass 3 --><!-- fail 0 --></testsuites>"],
    ["<testsuites>{suite}<!-- tests 3 --><!-- pass 2 --><!-- fail 1 --></testsuites>"],
  )
  expect ran.exit_code == 1
  expect ran.stdout == """
    Your build has 1 new failure, from 1 likely cause.

    NEW FAILURES (1)

      1. the report counts a failure that it doesn't list
         1 failed:
           - (unlisted failure)  (not on main)

    ALL TESTS (3: 2 on main, 3 in yours)
      New failures            1
      Still passing           2

    """
}

test "main can have an unlisted failure, and a failing todo test is a listed one" with scenarios {
  start = `<testcase name="saves"/><testcase name="later"><skipped type="todo"/>`
  ran = run_on(
    ["<testsuite name='db' failures='0' errors='1'>{start}</testcase></testsuite>"],
    [
      "<testsuite name='db' failures='1' errors='0'>{start}<failure message='not yet'/></testcase>"
        + "</testsuite>",
    ],
  )
  expect ran.exit_code == 4
  expect ran.stdout == """
    No new failures, but 1 test needs a look.

    DISAPPEARED (1)
      - (unlisted failure)  (failed on main)

    ALL TESTS (3: 3 on main, 2 in yours)
      Disappeared             1
      Still skipped           1
      Still passing           1

    """
}

// Where a report may give a number N, around its CASES.
table Total      | xml: Str                                         | counts_failures: Bool {
  comment        | "CASES<!-- fail N -->"                           | true
  first_comment  | "<!--fail N-->CASES"                             | true
  case_comment   | "CASES<testcase name='logs'><!-- fail N --></testcase>" | true
  suite_failures | "<testsuite failures='N'>CASES</testsuite>"      | true
  suite_errors   | "<testsuite errors='N'/>CASES"                   | true
  run_failures   | "<testsuites failures='N'>CASES</testsuites>"    | true
  run_errors     | "<testsuites failures='0' errors='N'>CASES</testsuites>" | true
  passes         | "CASES<!-- pass N --><!-- may fail N times -->"  | false
  skips          | "<testsuite skipped='N'>CASES</testsuite>"       | false
  other_element  | "<testsuite><lint errors='N'/>CASES</testsuite>" | false
  output         | "<testsuite><![CDATA[<!-- fail N -->]]>CASES</testsuite>" | false
}

table Count | text: Str              | is_above_zero: Bool {
  zero      | "00"                   | false
  one       | "1"                    | true
  huge      | "99999999999999999999" | true
  negative  | "-1"                   | false
  fraction  | "0.5"                  | false
  blank     | ""                     | false
}

table Ending | xml: Str                           | is_failure: Bool {
  passes     | ""                                 | false
  skips      | "<skipped/>"                       | false
  waits      | "<skipped type='todo'/>"           | false
  breaks     | "<failure/>"                       | true
  recovers   | "<flakyFailure/>"                  | true
  fails_todo | "<skipped type='todo'/><failure/>" | true
}

type Few<T> = List<T> where it.size <= 3

data Shard { endings: Few<Ending>, totals: Few<(Total, Count)> }

fn Shard.xml(self, name: Str) -> Text {
  var xml = "<testsuite name='{name}'>"
  for at, ending in @endings { xml.add("<testcase name='t{at}'>{ending.xml}</testcase>") }
  xml.add("</testsuite>")
  for (total, count) in @totals {
    xml = total.xml.replace("N", count.text).replace("CASES", xml)
  }

  testsuites(xml)
}

fn Shard.hides_a_failure(self) -> Bool {
  @totals.any(((total, count)) => total.counts_failures and count.is_above_zero)
    and not @endings.any(ending => ending.is_failure)
}

test "my build is broken just when some file lists a failure, or counts one and lists none" (
  first: Shard,
  second: Shard,
) with scenarios {
  ran = run_on(["<testsuites/>"], [first.xml("a"), second.xml("b")])
  is_hidden = first.hides_a_failure() or second.hides_a_failure()
  expect ran.stdout.count("- (unlisted failure)  (not on main)\n") == Int(is_hidden)
  expect (ran.exit_code == 1) == (is_hidden or (first.endings + second.endings).has(:breaks))
}
