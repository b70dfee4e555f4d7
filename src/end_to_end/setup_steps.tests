// Which tests a failed setup step blocks, and when one that's no longer listed is fixed.
import server/scenarios
import ../main { run_on }
import ../models/listings { Outcome }
import ../samples { diff_adding }
import ./elements { testcase, testsuite, testsuites }
import ./printed { section_size }

test "a setup step that I mended is fixed, though it's no longer listed" with scenarios {
  before = """
    <testsuite name="orders">
      <testcase name="beforeAll"><failure message="the database refused the connection"/></testcase>
      <testcase name="saves an order"><skipped/></testcase>
      <testcase name="loads an order"><skipped/></testcase>
    </testsuite>
    <testsuite name="cart">
      <testcase name="totals"/>
    </testsuite>
    """
  now = """
    <testsuite name="orders">
      <testcase name="saves an order"/>
      <testcase name="loads an order"/>
    </testsuite>
    <testsuite name="cart">
      <testcase name="totals"/>
    </testsuite>
    """
  ran = run_on([testsuites(before)], [testsuites(now)])
  expect ran.exit_code == 0
  expect ran.stdout == """
    No new failures.

    FIXED (1)
      - orders > beforeAll  (no longer listed)

    ALL TESTS (4: 4 on main, 3 in yours)
      Fixed                   1
      Newly passing           2
      Still passing           1

    """
}

test "a mended step comes after the fixes that are listed, and its tests may be new and nested"
    with scenarios {
  before = """
    <testsuite name="orders">
      <testcase name="&quot;before all&quot; hook"><failure message="the database refused the connection"/></testcase>
    </testsuite>
    <testsuite name="cart">
      <testcase name="rounds tax"><failure message="wrong rate"/></testcase>
    </testsuite>
    """
  now = """
    <testsuite name="orders">
      <testsuite name="refunds">
        <testcase name="refunds in full"/>
      </testsuite>
    </testsuite>
    <testsuite name="cart">
      <testcase name="rounds tax"/>
    </testsuite>
    """
  ran = run_on([testsuites(before)], [testsuites(now)])
  expect ran.exit_code == 0
  expect ran.stdout == """
    No new failures.

    FIXED (2)
      - cart > rounds tax
      - orders > "before all" hook  (no longer listed)

    ALL TESTS (3: 2 on main, 2 in yours)
      Fixed                   2
      Newly passing           1

    """
}

test "a step is fixed though a test that it held up now fails" with scenarios {
  before = """
    <testsuite name="orders">
      <testcase name="setUpClass"><failure message="the database refused the connection"/></testcase>
      <testcase name="saves an order"><skipped/></testcase>
      <testcase name="loads an order"><skipped/></testcase>
    </testsuite>
    """
  now = """
    <testsuite name="orders">
      <testcase name="saves an order"/>
      <testcase name="loads an order"><failure message="the orders table is missing"/></testcase>
    </testsuite>
    """
  ran = run_on([testsuites(before)], [testsuites(now)])
  expect ran.exit_code == 1
  expect ran.stdout == """
    Your build has 1 new failure, from 1 likely cause.

    NEW FAILURES (1)

      1. the orders table is missing
         1 failed:
           - orders > loads an order  (skipped on main)

    FIXED (1)
      - orders > setUpClass  (no longer listed)

    ALL TESTS (3: 3 on main, 2 in yours)
      New failures            1
      Fixed                   1
      Newly passing           1

    """
}

test "a step that passed or was flaky on main isn't fixed by going unlisted" with scenarios {
  before = """
    <testsuite name="orders">
      <testcase name="beforeAll"><failure message="the database refused the connection"/></testcase>
      <testcase name="saves an order"><skipped/></testcase>
    </testsuite>
    <testsuite name="users">
      <testcase name="beforeAll"><flakyFailure message="the database refused the connection"/></testcase>
      <testcase name="signs in"/>
    </testsuite>
    <testsuite name="cart">
      <testcase name="setUp"/>
      <testcase name="totals"/>
    </testsuite>
    """
  now = """
    <testsuite name="orders">
      <testcase name="saves an order"/>
    </testsuite>
    <testsuite name="users">
      <testcase name="signs in"/>
    </testsuite>
    <testsuite name="cart">
      <testcase name="totals"/>
    </testsuite>
    """
  ran = run_on([testsuites(before)], [testsuites(now)])
  expect ran.exit_code == 4
  expect ran.stdout == """
    No new failures, but 2 tests need a look.

    DISAPPEARED (1)
      - cart > setUp

    FLAKY (1)
      - users > beforeAll  (flaky on main, not in yours)

    FIXED (1)
      - orders > beforeAll  (no longer listed)

    ALL TESTS (6: 6 on main, 3 in yours)
      Disappeared             1
      Flaky                   1
      Fixed                   1
      Newly passing           1
      Still passing           2

    """
}

test "a module that pytest can import again is fixed" with scenarios {
  before = """
    <testsuite name="pytest">
      <testcase classname="" name="tests.test_db"><error message="collection failure">E   ModuleNotFoundError: No module named 'pool'</error></testcase>
      <testcase name="test_opens" classname="tests.test_ui"/>
    </testsuite>
    """
  now = """
    <testsuite name="pytest">
      <testcase name="test_connects" classname="tests.test_db"/>
      <testcase name="test_commits" classname="tests.test_db.TestWrites"/>
      <testcase name="test_opens" classname="tests.test_ui"/>
    </testsuite>
    """
  ran = run_on([testsuites(before)], [testsuites(now)])
  expect ran.exit_code == 0
  expect ran.stdout == """
    No new failures.

    FIXED (1)
      - pytest > tests.test_db > (suite setup)  (no longer listed)

    ALL TESTS (4: 2 on main, 3 in yours)
      Fixed                   1
      Newly passing           2
      Still passing           1

    """
}

test "a mended step's note comes between its file and what the diff did to that" with scenarios {
  before = """
    <testsuite name="api" file="test/orders.js">
      <testcase name="beforeAll"><failure message="the database refused the connection"/></testcase>
      <testcase name="saves an order"><skipped/></testcase>
    </testsuite>
    <testsuite name="api" file="test/mail.js">
      <testcase name="beforeAll"><failure message="the mail server is down"/></testcase>
      <testcase name="sends a receipt"><skipped/></testcase>
    </testsuite>
    """
  now = """
    <testsuite name="api" file="test/orders.js">
      <testcase name="saves an order"/>
    </testsuite>
    <testsuite name="api" file="test/mail.js">
      <testcase name="beforeAll"><failure message="the mail server is down"/></testcase>
      <testcase name="sends a receipt"><skipped/></testcase>
    </testsuite>
    """
  ran = run_on([testsuites(before)], [testsuites(now)], diff: diff_adding("test/orders.js", 3))
  expect ran.exit_code == 0
  expect ran.stdout == """
    No new failures.

    FIXED (1)
      - api > beforeAll  (in test/orders.js; no longer listed; you changed its file)

    ALL TESTS (4: 4 on main, 3 in yours)
      Fixed                   1
      Still failing           1
      Newly passing           1
      Still skipped           1

    """
}

test "deleting a failing test isn't a fix, though its title resembles a setup step's"
    with scenarios {
  before = """
    <testsuite name="selectors">
      <testcase name="::before"><failure message="no match"></failure></testcase>
      <testcase name="::after"/>
    </testsuite>
    <testsuite name="parser">
      <testcase name="class method"><failure message="unexpected token"></failure></testcase>
      <testcase name="setup"><failure message="unknown keyword"></failure></testcase>
      <testcase name="parses a loop"/>
    </testsuite>
    <testsuite name="orders">
      <testcase name="classMethod"><failure message="the database refused the connection"></failure></testcase>
    </testsuite>
    """
  now = """
    <testsuite name="selectors">
      <testcase name="::after"/>
    </testsuite>
    <testsuite name="parser">
      <testcase name="parses a loop"/>
    </testsuite>
    <testsuite name="orders">
      <testcase name="saves an order"/>
    </testsuite>
    """
  ran = run_on([testsuites(before)], [testsuites(now)])
  expect ran.exit_code == 4
  expect ran.stdout == """
    No new failures, but 3 tests need a look.

    DISAPPEARED (3)
      - selectors > ::before  (failed on main)
      - parser > class method  (failed on main)
      - parser > setup  (failed on main)

    FIXED (1)
      - orders > classMethod  (no longer listed)

    ALL TESTS (7: 6 on main, 3 in yours)
      Disappeared             3
      Fixed                   1
      Newly passing           1
      Still passing           2

    """
}

// Titles that mention setup. A runner writes some of them for a step of the suite "orders".
table Mention   | title: Str                              | is_from_a_runner: Bool {
  jest          | "beforeAll"                             | true
  unittest      | "setUpClass"                            | true
  gradle        | "classMethod"                           | true
  go            | "TestMain"                              | true
  ginkgo        | "[BeforeSuite]"                         | true
  mocha         | `"before all" hook`                     | true
  mocha_in_full | `orders "before each" hook for "saves"` | true
  setup         | "setup"                                 | false
  before        | "before"                                | false
  before_all    | "before all"                            | false
  class_method  | "class method"                          | false
  build_failed  | "build failed"                          | false
  suite_setup   | "suite setup"                           | false
  about_a_hook  | `orders runs the "before all" hook`     | false
  space         | " "                                     | false
}

type Respelling = unchanged | capitals | colons | call | space_before | space_after | more_words

fn Respelling.of(self, title: Str) -> Text {
  match self {
    :unchanged => title
    :capitals => title.upper_ascii()
    :colons => "::{title}"
    :call => ".{title}()"
    :space_before => " {title}"
    :space_after => "{title} "
    :more_words => "{title} runs once"
  }
}

test "a failure that's no longer listed is fixed just if a runner wrote its title" with scenarios {
  mention = each(Mention.all)
  respelling = each(Respelling.all)
  failure = "<testcase name='{respelling.of(mention.title)}'><failure/></testcase>"
  passes = "<testcase name='lists'/>"
  ran = run_on([testsuite("orders", [failure, passes])], [testsuite("orders", [passes])])
  is_step = mention.is_from_a_runner and respelling == :unchanged
  expect section_size(ran.stdout, if is_step { "FIXED" } else { "DISAPPEARED" }) == 1
  expect Int(ran.exit_code) == if is_step { 0 } else { 4 }
}

test "skipping a broken suite isn't a fix, though its teardown is still listed" with scenarios {
  before = """
    <testsuite name="orders">
      <testcase name="beforeAll"><failure message="the database is down"></failure></testcase>
      <testcase name="saves an order"><skipped/></testcase>
      <testcase name="afterAll"/>
    </testsuite>
    <testsuite name="users">
      <testcase name="setUpClass"><failure message="the mail server is down"></failure></testcase>
      <testcase name="signs in"><skipped/></testcase>
      <testcase name="tearDownClass"><failure message="nothing to close"></failure></testcase>
    </testsuite>
    """
  now = """
    <testsuite name="orders">
      <testcase name="saves an order"><skipped/></testcase>
      <testcase name="afterAll"/>
    </testsuite>
    <testsuite name="users">
      <testcase name="signs in"><skipped/></testcase>
      <testcase name="tearDownClass"><failure message="nothing to close"></failure></testcase>
    </testsuite>
    """
  ran = run_on([testsuites(before)], [testsuites(now)])
  expect ran.exit_code == 4
  expect ran.stdout == """
    No new failures, but 2 tests need a look.

    DISAPPEARED (2)
      - orders > beforeAll  (failed on main)
      - users > setUpClass  (failed on main)

    ALL TESTS (6: 6 on main, 4 in yours)
      Disappeared             2
      Still failing           1
      Still skipped           2
      Still passing           1

    """
}

// How a runner may list a setup step that failed.
table Step | xml: Str                                | name: Str {
  named    | "<testcase name='beforeAll'><failure/></testcase>" | "beforeAll"
  mocha    | `<testcase name='"before all" hook'><error/></testcase>` | `"before all" hook`
  unnamed  | "<testcase name=''><error/></testcase>" | "(suite setup)"
  whole    | "<error/>"                              | "(suite setup)"
}

// How a runner may list a teardown, which it runs even if the suite's tests are skipped.
table Teardown | name: Str {
  jest         | "afterAll"
  junit        | "afterEach()"
  unittest     | "tearDownClass (shop.Db)"
  testng       | "tearDown"
  ginkgo       | "[AfterSuite]"
  mocha        | `db "after all" hook for "works"`
  plain        | "teardown"
}

type Treatment = leaves | mends | skips | deletes

// A suite whose setup step fails on main, and what I do about that.
data BrokenSuite {
  step: Step,
  lists_skips: Bool,
  is_nested: Bool,
  teardown: (Teardown, Outcome)?,
  treatment: Treatment,
}

fn BrokenSuite.xml(self, treatment: Treatment, name: Str, file: Str) -> Text {
  if treatment == :deletes { return "" }
  body = if treatment == :mends { "" } else { "<skipped/>" }
  var inside = if treatment == :mends or @lists_skips { testcase("works", body, file) } else { "" }
  if @teardown is some((teardown, outcome)) {
    inside.add(testcase(teardown.name, outcome.xml, file: file))
  }

  if @is_nested { inside = testsuite("inner", [inside]) }
  step = if treatment == :leaves { @step.xml } else { "" }
  testsuite(name, [step, inside], file)
}

// This goes by what the developer did, and not by the rule that finds a mended step.
test "just the steps that I mended are fixed, and mending alone needs no look" (
  suites: List<BrokenSuite>,
  share_a_name: Bool,
) with scenarios {
  var before = "", now = "", mended = List<Text>()
  for at, suite in suites {
    // Either only their files differ, or only their names, each of which begins the next.
    name = if share_a_name { "db" } else { "db{"x".repeat(at)}" }
    file = if share_a_name { "{at}/db.js" } else { "db.js" }
    bystander = testsuite("other", [testcase("works")], file: file)
    before.add(suite.xml(:leaves, name, "/ci/{file}") + bystander.replace(file, "/ci/{file}"))
    now.add(suite.xml(suite.treatment, name, "/me/{file}") + bystander.replace(file, "/me/{file}"))
    if suite.treatment == :mends {
      is_alike = share_a_name and suites.count(other => other.step.name == suite.step.name) > 1
      place = if is_alike { "in /me/{file}; " } else { "" }
      mended.push("  - {name} > {suite.step.name}  ({place}no longer listed)")
    }
  }

  ran = run_on([testsuites(before)], [testsuites(now)], "--all")
  expect section_size(ran.stdout, "FIXED") == mended.size
  expect ran.stdout.lines().filter(line => line.ends_with("no longer listed)")).join("\n")
    == mended.join("\n")
  is_hiding = suites.any(suite => suite.treatment is :skips | :deletes)
  expect Int(ran.exit_code) == if is_hiding { 4 } else { 0 }
}

test "deleting a broken suite isn't a fix, though another's name is the same up to a dot"
    with scenarios {
  before = """
    <testsuite name="User">
      <testcase name="beforeAll"><failure message="the database is down"></failure></testcase>
    </testsuite>
    <testsuite name="User.save">
      <testcase name="saves"/>
    </testsuite>
    <testsuite name="pytest">
      <testcase name="tests.test_db" classname=""><error message="collection failure">E   ModuleNotFoundError: No module named 'pool'</error></testcase>
    </testsuite>
    """
  now = """
    <testsuite name="User.save">
      <testcase name="saves"/>
      <testcase name="trims the address"/>
    </testsuite>
    <testsuite name="pytest">
      <testcase name="test_commits" classname="tests.test_db.TestWrites"/>
    </testsuite>
    """
  ran = run_on([testsuites(before)], [testsuites(now)])
  expect ran.exit_code == 4
  expect ran.stdout == """
    No new failures, but 1 test needs a look.

    DISAPPEARED (1)
      - User > beforeAll  (failed on main)

    FIXED (1)
      - pytest > tests.test_db > (suite setup)  (no longer listed)

    ALL TESTS (5: 3 on main, 3 in yours)
      Disappeared             1
      Fixed                   1
      Newly passing           2
      Still passing           1

    """
}

// A test that the step of the suite User holds up.
table HeldUp | path: Str {
  own        | "User > loads"
  nested     | "User > admins > loads"
  in_a_class | "User.Admins > loads"
}

// A test of a separate suite, which runs on main though that step fails, and what's there in my
// build.
table Neighbor  | before: Str                 | now: Str {
  stays         | "User.save > saves"         | "User.save > saves"
  is_rewritten  | "User.find > finds"         | "User.find > gives nothing back"
  is_renamed    | "User.drop > drops"         | "User.remove > drops"
  gains_a_suite | "User.list > lists"         | "User.list > sorted > begins with Ann"
  loses_a_suite | "User.mail > twice > fails" | "User.mail > sends a receipt"
  is_deeper     | "User.name.trim > trims"    | "User.name.trim > trims"
}

test "a step is fixed just if I mended it, whatever suites that are named like its own do" (
  held_up: HeldUp,
  lists_skips: Bool,
  treatment: Treatment,
  neighbors: List<(Neighbor, Bool, Outcome)>,
) with scenarios {
  skipped = if lists_skips { testcase(held_up.path, "<skipped/>") } else { "" }
  var before = testcase("User > beforeAll", "<failure/>") + skipped
  var now = match treatment {
    :leaves => copy before
    :mends => testcase(held_up.path)
    :skips => skipped
    :deletes => ""
  }

  for (neighbor, failed_before, outcome) in neighbors {
    before.add(testcase(neighbor.before, if failed_before { "<failure/>" } else { "" }))
    now.add(testcase(neighbor.now, outcome.xml))
  }

  expect run_on([testsuites(before)], [testsuites(now)]).stdout
      .contains("User > beforeAll  (no longer listed)")
    == (treatment == :mends)
}

test "a guessed step blocks a suite that's inside by a dot, and the tests that depend on that"
    with scenarios {
  before = """
    <testsuite name="User">
      <testcase name="loads"/>
    </testsuite>
    <testsuite name="User.save">
      <testcase name="saves"/>
    </testsuite>
    <testsuite name="orders">
      <testcase name="pays"/>
      <testcase name="refunds"/>
      <testcase name="prints"/>
    </testsuite>
    """
  now = """
    <testsuite name="User">
      <testcase name="setup"><failure message="the database is down"/></testcase>
    </testsuite>
    <testsuite name="User.save">
      <testcase name="saves"><skipped/></testcase>
    </testsuite>
    <testsuite name="orders">
      <testcase name="pays"><skipped message="depends on saves"/></testcase>
      <testcase name="refunds"><skipped message="depends on pays"/></testcase>
      <testcase name="prints"><skipped message="no printer here"/></testcase>
    </testsuite>
    """
  ran = run_on([testsuites(before)], [testsuites(now)])
  expect ran.exit_code == 1
  expect ran.stdout == """
    Your build has 1 new failure, from 1 likely cause.

    NEW FAILURES (1)

      1. the database is down
         1 failed, blocking 4 more:
           - User > setup  (not on main)

    BLOCKED BY A FAILURE (4)
      By User > setup  (the database is down)
        - User.save > saves
        - orders > pays
        - orders > refunds
        - User > loads

    NEWLY SKIPPED (1)
      - orders > prints

    ALL TESTS (6: 5 on main, 5 in yours)
      New failures            1
      Blocked by a failure    4
      Newly skipped           1

    """
}

test "a Mocha hook is fixed if its test ran, but not if only a teardown hook did" with scenarios {
  before = """
    <testsuite name="orders ">
      <testcase name='orders "before each" hook for "saves"' classname='"before each" hook for "saves"'><failure message="the port is in use"/></testcase>
    </testsuite>
    <testsuite name="users">
      <testcase name='users "before all" hook for "signs in"' classname='"before all" hook for "signs in"'><failure message="the mail server is down"/></testcase>
      <testcase name='users "after all" hook for "signs in"' classname='"after all" hook for "signs in"'><failure message="nothing to close"/></testcase>
    </testsuite>
    """
  now = """
    <testsuite name="orders">
      <testcase name="orders saves" classname="saves"/>
    </testsuite>
    <testsuite name="users">
      <testcase name="users signs in" classname="signs in"><skipped/></testcase>
      <testcase name='users "after all" hook for "signs in"' classname='"after all" hook for "signs in"'><failure message="nothing to close"/></testcase>
    </testsuite>
    """
  ran = run_on([testsuites(before)], [testsuites(now)])
  expect ran.exit_code == 4
  expect ran.stdout == """
    No new failures, but 1 test needs a look.

    DISAPPEARED (1)
      - users > users "before all" hook for "signs in"  (failed on main)

    NEWLY SKIPPED (1)
      - users > users signs in  (not on main)

    FIXED (1)
      - orders > orders "before each" hook for "saves"  (no longer listed)

    ALL TESTS (5: 3 on main, 3 in yours)
      Disappeared             1
      Newly skipped           1
      Fixed                   1
      Still failing           1
      Newly passing           1

    """
}
