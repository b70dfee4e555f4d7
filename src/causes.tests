import ./samples { failed, in_file, sample }

fn cause(path: Str, message: Str, trace: Str = "") -> Cause {
  cause_of(sample(path), Failure { message, trace })
}

test "a telling message is one cause, whatever its details and wherever it's thrown" {
  expect cause("a > x", "TimeoutError: db:5432 took 31ms", "at f (a.js:1:1)")
    == Cause { kind: "TimeoutError", message: "db:<n> took <n>" }
  expect cause("b > y", "TimeoutError: db:6001 took 9ms", "at g (b.js:2:2)")
    == Cause { kind: "TimeoutError", message: "db:<n> took <n>" }
}

test "another missing key or exception is another cause" {
  expect cause("a > x", "KeyError: 'price'") != cause("a > x", "KeyError: 'name'")
  expect cause("a > x", "KeyError: 'id'") != cause("a > x", "KeyError: 'value'")
  expect cause("a > x", "IOError: closed") != cause("a > x", "SqlError: closed")
}

test "bare assertions are only grouped within a suite or a file" {
  ann = "expected: <Ann> but was: <Bo>"
  expect cause("a > x", ann) == Cause {
    kind: "",
    message: "expected: <value> but was: <value>",
    scope: :suite(Place { suites: ["a"] }),
  }

  expect cause("a > x", ann) == cause("a > y", "expected: <3> but was: <4>")
  expect cause("a > x", ann) != cause("b > x", ann)
  expect cause("a > x", "assert -3.5 == 4") == cause("a > y", "assert 'a' == 'b'")
  expect cause("a > x", "NullPointerException", "at Tax.rate(Tax.java:3)")
    == cause("b > y", "NullPointerException", "at Tax.rate(Tax.java:3)")
}

test "each library's bare assertions are only grouped within a suite" {
  message = each(
    "a.cc:3\nExpected equality of these values:\n  total\n    Which is: 3\n  4",
    "a.cc:3\nValue of: ok\n  Actual: false\nExpected: true",
    "a.cc:3\nFailed",
    "Not equal: \nexpected: []int\{1}\nactual  : []int\{2}",
    "Should be true",
    "An error is expected but got nil.",
  )
  expect cause("a > x", message).scope == :suite(Place { suites: ["a"] })
}

test "an unexpected HTTP status is one cause across suites" {
  expect cause("a > x", "assert 500 == 200") == cause("b > y", "assert 500 == 200")
  expect cause("a > x", "assert 500 == 200") != cause("a > y", "assert 404 == 200")
}

test "a test fails the same way if any of its attempts on main did" {
  main = sample("a > x", [:skipped(""), failed("disk full"), failed("row 1 is locked")])
  expect fails_the_same_way(main, sample("a > x", [failed("row 2 is locked")]))
  expect not fails_the_same_way(main, sample("a > x", [failed("no such table")]))
}

test "GoogleTest: another exception isn't the same failure" {
  before =
    failed("unknown file\nC++ exception with description \"no bank\" thrown in the test body.")
  now = failed("unknown file\nC++ exception with description \"no table\" thrown in the test body.")
  expect not fails_the_same_way(sample("a > x", [before]), sample("a > x", [now]))
}

// How each runner reports PROBLEM in a test that's in FILE. A tilde is a line break.
table Dialect   | message: Str                   | trace: Str {
  maven         | "PROBLEM"                      | "java.io.IOException: PROBLEM~at shop.FILE.run(FILE.java:3)"
  jest          | ""                             | "Error: PROBLEM~at run (/ci/FILE.js:3:4)"
  mocha         | "PROBLEM"                      | "Error: PROBLEM~at Context.<anonymous> (FILE.js:3:4)"
  pytest        | "OSError: PROBLEM"             | "E   OSError: PROBLEM~FILE.py:3: OSError"
  pytest_import | "collection failure"           | "FILE.py:1: in <module>~E   OSError: PROBLEM~E   Try again"
  go            | "Failed"                       | "=== RUN   TestA~FILE.go:3: PROBLEM~--- FAIL: TestA"
  testify       | "Failed"                       | "FILE.go:3: ~Error Trace:\t/ci/FILE.go:3~Error: \tReceived unexpected error:~\tPROBLEM~Test: \tTestA"
  gtest         | "/ci/FILE.cc:3~Failed~PROBLEM" | "/ci/FILE.cc:3~Failed~PROBLEM"
  gtest_throw   | `unknown file~C++ exception with description "PROBLEM" thrown` | ""
}

fn Dialect.cause(self, problem: Str, file: Str) -> Cause {
  texts = [@message, @trace].map(text => {
    text.replace("PROBLEM", problem).replace("FILE", file).replace("~", "\n")
  })

  cause("{file} > x", texts[0], texts[1])
}

test "in every dialect, a cause is what went wrong and not where" {
  wrong = Dialect.all.filter(dialect => {
    found = dialect.cause("no bank", "cart")
    not found.message.contains("no bank") or found != dialect.cause("no bank", "tax")
  })

  expect wrong == []
}

test "Jest: two wrong lengths aren't one cause, but two wrong statuses are" {
  length = "expect(received).toHaveLength(expected)\n\nExpected length: 2\nReceived length: 3"
  expect cause("a > x", length) != cause("b > y", length)
  status = "expect(received).toBe(expected) // Object.is equality\n\nExpected: 200\nReceived: 500"
  expect cause("a > x", status) == cause("b > y", status)
}

// How each library says that it expected WANT, and found GOT.
table Assertion | text: Str {
  junit         | "expected: <WANT> but was: <GOT>"
  pytest        | "assert GOT == WANT\n +  where GOT = reply.status_code"
  chai          | "expected GOT to equal WANT"
  node          | "Expected values to be strictly equal:GOT !== WANT"
  jest          | "expect(received).toBe(expected) // Object.is equality\n\nExpected: WANT\nReceived: GOT"
  jest_mock     | "expect(jest.fn()).toHaveBeenCalledWith(...expected)\n\nExpected: WANT\nReceived: GOT"
  testify       | "Not equal: \nexpected: WANT\nactual  : GOT"
  gtest         | "a.cc:3\nExpected equality of these values:\n  reply.status()\n    Which is: GOT\n  WANT"
}

fn Assertion.cause(self, suite: Str, want: Str, got: Str) -> Cause {
  cause("{suite} > x", @text.replace("WANT", want).replace("GOT", got))
}

test "in every library, statuses are grouped by their values, and other numbers by their suite" {
  wrong = Assertion.all.filter(assertion => {
    status = assertion.cause("a", "200", "500")
    count = assertion.cause("a", "3", "4")
    status != assertion.cause("b", "200", "500")
      or status == assertion.cause("a", "200", "404")
      or count == assertion.cause("b", "3", "4")
      or count != assertion.cause("a", "5", "6")
  })

  expect wrong == []
}

test "a failure is the same on another day" {
  before = sample("a > x", [failed("expired at Tue Jan 05 10:00:00 UTC 2027")])
  now = sample("a > x", [failed("expired at Wed Jan 06 11:00:00 UTC 2027")])
  expect fails_the_same_way(before, now)
}

fn is_same_failure(before: Str, now: Str) -> Bool {
  fails_the_same_way(sample("a > x", [failed(before)]), sample("a > x", [failed(now)]))
}

table Checkout | folder: Str {
  ci           | "/ci/shop/"
  home         | "/home/dev/work/shop-2/"
  root         | "/"
  windows      | `C:\me\shop\`
  git_bash     | "d:/a/shop/"
}

table Mention | text: Str {
  bare        | "cannot open PATH"
  sentence    | "PATH: no such file, so check PATH."
  quoted      | "ENOENT: no such file or directory, open 'PATH'"
  location    | "bad token (PATH:3:14)"
  option      | "cannot run --config=PATH"
  url         | "cannot import file:///PATH"
}

test "a file in a message is known by its last name, wherever it was checked out" (
  mention: Mention,
  main: Checkout,
  yours: Checkout,
) {
  before = mention.text.replace("PATH", "{main.folder}rates.json")
  now = mention.text.replace("PATH", "{yours.folder}rates.json")
  expect is_same_failure(before, now)
  expect not is_same_failure(before, now.replace("rates", "zones"))
  expect (cause("a > x", before) == cause("a > x", now)) == (main == yours)
}

test is_same_failure {
  "no /api/cart/items", "no /api/tax/items"                       => false
  "no /ci/v1.x/rates.", "no /me/v1.x/rates."                      => false
  "no cart/a.json", "no tax/a.json"                               => false
  "no ./cart/a.json", "no ./tax/a.json"                           => false
  "no app/[id]/cart/a.js", "no app/[id]/tax/a.js"                 => false
  "no http://shop/cart/a.json", "no http://shop/tax/a.json"       => false
  "no http://shop:80/cart/a.json", "no http://shop:80/tax/a.json" => false
  "no /ci/a.json:/ci/c.json", "no /ci/b.json:/ci/c.json"          => false
  "no /tmp/build/a.json", "no /home/me/a.json"                    => true
  "can't copy /ci/a.db to /tmp/xkq.db", "can't copy /me/a.db to /tmp/pfz.db" => true
}

test "a number that's kept after status is kept after each word like it, in any case or quotes" {
  word = each("status", "statusCode", "status_code", "exitCode", "exit_code", "code", "errno")
  phrase = each("failed, KEY: N", "KEY N", "KEY=N.", "KEY: 'N'", "expected KEY: N", "bad \{KEY: N}")
  for spelling in ["{word}", word.upper_ascii(), word.lower_ascii()] {
    for quote in ["", "\"", "'", "`"] {
      before = phrase.replace("N", "404").replace("KEY", "{quote}{spelling}{quote}")
      now = phrase.replace("N", "500").replace("KEY", "{quote}{spelling}{quote}")
      expect is_same_failure(before, before) and not is_same_failure(before, now)
      expect cause("a > x", before) != cause("a > x", now)
    }
  }
}

// How a runner says that an assertion failed in the file NAME, in FOLDER. A tilde is a line break.
table Whereabouts | trace: Str                                     | gives_folder: Bool {
  unittest        | `File "FOLDER/NAME.py", line 4, in test_total` | true
  pytest          | "FOLDER/NAME.py:4: AssertionError"             | true
  node            | "at run (/ci/FOLDER/test/NAME.js:4:1)"         | true
  windows         | `at run (C:\me\FOLDER tests\NAME.js:4:1)`      | true
  maven           | "at org.junit.Assert.fail(Assert.java:8)~at shop.FOLDER.NAME.totals(NAME.java:4)" | true
  gradle          | "at app//org.junit.Assert.fail(Assert.java:8)~at app//shop.FOLDER.NAME.totals(NAME.java:4)" | true
  kotlin          | "at shop.FOLDER.NAME$Inner.adds (in euros)(NAME.kt:4)" | true
  go_full_path    | "/ci/FOLDER/NAME.go:4: got 3, want 4"          | true
  go              | "NAME.go:4: got 3, want 4"                     | false
}

type Word = cart | users

data Site { folder: Word, name: Word, suite: Word }

fn Site.cause(self, form: Whereabouts) -> Cause {
  trace = form.trace.replace("FOLDER", @folder.name).replace("NAME", @name.name).replace("~", "\n")
  cause("{@suite.name} > x", "expected 3 but was 4", trace)
}

test "two bare assertions have one cause just if they failed in one file" (
  form: Whereabouts,
  a: Site,
  b: Site,
) {
  is_one_folder = if form.gives_folder { a.folder == b.folder } else { a.suite == b.suite }
  expect (a.cause(form) == b.cause(form)) == (is_one_folder and a.name == b.name)
}

fn Site.cause_without_trace(self) -> Cause {
  test = in_file("{@folder.name}/{@name.name}.js", sample("{@suite.name} > x"))
  cause_of(test, Failure { message: "expected 3 but was 4" })
}

test "two bare assertions with no trace have one cause just if they share a suite and its file" (
  a: Site,
  b: Site,
) {
  expect (a.cause_without_trace() == b.cause_without_trace()) == (a == b)
}
