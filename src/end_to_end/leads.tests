// What a diff adds to the report: leads, joined groups and notes about files.
import server/scenarios { CommandResult }
import ../main { run_on }
import ../models/projects { Project }
import ../samples { diff_adding, diff_deleting }
import ./elements { testcase, testsuite, testsuites }

fn passing_suite(name: Str, titles: [Str]) -> Text {
  testsuite(name, titles.map(title => testcase(title)))
}

fn case_failing(name: Str, kind: Str, message: Str, trace: Str) -> Text {
  testcase(name, "<failure type='{kind}' message=\"{message}\">{trace}</failure>")
}

fn js_failure(name: Str, message: Str, locations: [Str], kind: Str = "Error") -> Text {
  frames = locations.map(location => "\n    at run ({location}:1)").join("")
  case_failing(name, kind, message, "{kind}: {message}{frames}")
}

test "a group leads to a line that I changed, or else to a file, or nowhere" with scenarios {
  yours = testsuite("cart", [
    js_failure(
      "totals an order",
      "order.sum is undefined",
      ["/home/me/shop/src/cart.js:12", "/home/me/shop/test/cart.test.js:5"],
      "TypeError",
    ),
    js_failure("empties", "the cart is locked", [
      "/home/me/shop/src/store.js:12",
      `C:\me\shop\src\cart.js:11`,
      `C:\me\shop\src\cart.js:3`,
    ]),
    js_failure("ships", "no carrier answered", [
      "/home/me/shop/node_modules/post/src/cart.js:12", "/home/me/shop/src/mycart.js:12",
      "/home/me/shop/lib/cart.js:12",
    ]),
    "<testcase name='starts empty'/>",
  ])
  diff = """
    diff --git a/src/cart.js b/src/cart.js
    index c845134..a64defe 100644
    --- a/src/cart.js
    +++ b/src/cart.js
    @@ -9,6 +9,6 @@ cart 8
     cart 9
     cart 10
     cart 11
    -cart 12
    +total = order.sum.net
     cart 13
     cart 14

    """
  before = passing_suite("cart", ["totals an order", "empties", "ships", "starts empty"])
  ran = run_on([testsuites(before)], [testsuites(yours)], diff: diff)
  expect ran.exit_code == 1
  expect ran.stdout == """
    Your build has 3 new failures, from 3 likely causes.

    NEW FAILURES (3)

      1. TypeError: order.sum is undefined
         At src/cart.js:12, a line you changed
         1 failed:
           - cart > totals an order

      2. Error: the cart is locked
         At src/cart.js:11, in a file you changed
         1 failed:
           - cart > empties

      3. Error: no carrier answered
         1 failed:
           - cart > ships

    ALL TESTS (4: 4 on main, 4 in yours)
      New failures            3
      Still passing           1

    """
  expect run_on([testsuites(before)], [testsuites(yours)], diff: diff.trim_suffix(" cart 14\n"))
    == CommandResult { exit_code: 2, stderr: "what-broke: change.diff: a hunk is cut short\n" }
}

test "a group prefers my line to a commoner lead, and says how many tests have it" with scenarios {
  yours = testsuite("cart", [
    js_failure("adds", "no price", ["/home/me/src/cart.js:8"]),
    js_failure("removes", "no price", ["/home/me/src/cart.js:8"]),
    js_failure("totals", "no price", ["/home/me/src/cart.js:5"]),
    js_failure("lists", "no price", []),
    js_failure("reserves", "no stock", ["/home/me/src/cart.js:2"]),
    js_failure("releases", "no stock", ["cart.js:5"]),
    js_failure("counts", "no stock", ["/home/me/cart.js:5"]),
    js_failure("discounts", "no coupon", ["/home/me/src/cart.js:5"]),
  ])
  diff = """
    diff --git a/cart.js b/cart.js
    index 0d693b4..6e09bb0 100644
    --- a/cart.js
    +++ b/cart.js
    @@ -1,3 +1,3 @@
     top 1
    -top 2
    +load()
     top 3
    diff --git a/src/cart.js b/src/cart.js
    index f081fec..eb75afc 100644
    --- a/src/cart.js
    +++ b/src/cart.js
    @@ -4,3 +4,3 @@ cart 3
     cart 4
    -cart 5
    +price(item)
     cart 6

    """
  titles = "adds removes totals lists reserves releases counts discounts".words().list()
  ran = run_on([testsuites(passing_suite("cart", titles))], [testsuites(yours)], diff: diff)
  expect ran.exit_code == 1
  expect ran.stdout == """
    Your build has 8 new failures, from 3 likely causes.

    NEW FAILURES (8)

      1. Error: no price
         At src/cart.js:5, a line you changed (1 of 4)
         4 failed:
           - cart > adds
           - cart > removes
           - cart > totals
           - cart > lists

      2. Error: no stock
         At cart.js:5, in a file you changed (2 of 3)
         3 failed:
           - cart > reserves
           - cart > releases
           - cart > counts

      3. Error: no coupon
         At src/cart.js:5, a line you changed
         1 failed:
           - cart > discounts

    ALL TESTS (8: 8 on main, 8 in yours)
      New failures            8

    """
}

test "a diff may have quoted names, renames, binary files and no context" with scenarios {
  yours = testsuite("shop", [
    js_failure("brews", "no beans", ["src/café.js:3"]),
    js_failure("sums", "no sum", ["src/new.js:9", "src/new.js:10"]),
    js_failure("keeps", "no key", ["src/kept.js:1", "src/old.js:2"]),
    js_failure("taxes", "no rate", ["src/tax.js:1"]),
    js_failure("refunds", "no receipt", ["src/tax.js:2"]),
  ])
  diff = """
    diff --git a/logo.png b/logo.png
    index daa8f61..10f50c4 100644
    Binary files a/logo.png and b/logo.png differ
    diff --git "a/src/caf\\303\\251.js" "b/src/caf\\303\\251.js"
    index 46c3ff6..5b886a3 100644
    --- "a/src/caf\\303\\251.js"
    +++ "b/src/caf\\303\\251.js"
    @@ -3 +3 @@ cafe 2
    -cafe 3
    +brew()
    diff --git a/src/same.js b/src/kept.js
    similarity index 100%
    rename from src/same.js
    rename to src/kept.js
    diff --git a/src/old.js b/src/new.js
    similarity index 76%
    rename from src/old.js
    rename to src/new.js
    index 37fa5a0..f88762d 100644
    --- a/src/old.js
    +++ b/src/new.js
    @@ -2 +2 @@ sums 1
    --- a/src/tax.js
    +++ b/src/tax.js
    @@ -9,0 +10 @@ sums 9
    +added()
    diff --git a/src/tax.js b/src/tax.js
    index 54d55bf..6cfc6fc 100644
    --- a/src/tax.js
    +++ b/src/tax.js
    @@ -1 +0,0 @@
    -one
    @@ -3 +2 @@ two
    -three
    \\ No newline at end of file
    +four
    \\ No newline at end of file

    """
  before = passing_suite("shop", ["brews", "sums", "keeps", "taxes", "refunds"])
  ran = run_on([testsuites(before)], [testsuites(yours)], diff: diff)
  expect ran.exit_code == 1
  expect ran.stdout == """
    Your build has 5 new failures, from 5 likely causes.

    NEW FAILURES (5)

      1. Error: no beans
         At src/café.js:3, a line you changed
         1 failed:
           - shop > brews

      2. Error: no sum
         At src/new.js:10, a line you changed
         1 failed:
           - shop > sums

      3. Error: no key
         1 failed:
           - shop > keeps

      4. Error: no rate
         At src/tax.js:1, in a file you changed
         1 failed:
           - shop > taxes

      5. Error: no receipt
         At src/tax.js:2, a line you changed
         1 failed:
           - shop > refunds

    ALL TESTS (5: 5 on main, 5 in yours)
      New failures            5

    """
}

fn python_failure(name: Str, kind: Str, message: Str, frames: [(Str, Int)]) -> Text {
  lines = frames.map(((path, line)) => "  File \"/home/me/shop/{path}\", line {line}, in run\n")
  case_failing(
    name,
    kind,
    message,
    "Traceback (most recent call last):\n{lines.join("")}{kind}: {message}",
  )
}

test "groups with one lead are joined, and ranked by all of their tests" with scenarios {
  users: List<Str> = ["signs up", "signs in", "signs out"]
  mail = [("tests/test_users.py", 4), ("src/mail.py", 12)]
  (tests, cart) = ("tests/test_cart.py", "src/cart.py")
  yours = testsuite(
    "users",
    users.map(name => python_failure(name, "OSError", "the mail server is down", mail)),
  )
    + testsuite("cart", [
      python_failure("adds tax", "KeyError", "'tax'", [(tests, 9), (cart, 12)]),
      python_failure("ships after a week", "TimeoutError", "gave up after 30 seconds", [
        (tests, 20),
        (cart, 12),
        (cart, 3),
      ]),
      python_failure("ships abroad", "TimeoutError", "gave up after 45 seconds", [
        (tests, 25),
        (cart, 12),
        ("src/post.py", 8),
      ]),
      python_failure("totals", "KeyError", "'price'", [(tests, 4), (cart, 12)]),
      python_failure("rounds", "ValueError", "not a price", [(tests, 30), (cart, 9), (cart, 3)]),
    ])
  before = passing_suite("users", users)
    + passing_suite("cart", ["adds tax", "ships after a week", "ships abroad", "totals", "rounds"])
  diff = """
    diff --git a/src/cart.py b/src/cart.py
    index c845134..a22ed31 100644
    --- a/src/cart.py
    +++ b/src/cart.py
    @@ -9,6 +9,6 @@ cart 8
     cart 9
     cart 10
     cart 11
    -cart 12
    +return field(row, key)
     cart 13
     cart 14

    """
  ran = run_on([testsuites(before)], [testsuites(yours)], diff: diff)
  expect ran.exit_code == 1
  expect ran.stdout == """
    Your build has 8 new failures, from 3 likely causes.

    NEW FAILURES (8)

      1. TimeoutError: gave up after <n> seconds
         For example: gave up after 30 seconds
         At src/cart.py:12, a line you changed
         2 failed:
           - cart > ships after a week
           - cart > ships abroad
         Also: KeyError: 'tax'
         1 failed:
           - cart > adds tax
         Also: KeyError: 'price'
         1 failed:
           - cart > totals

      2. OSError: the mail server is down
         3 failed:
           - users > signs up
           - users > signs in
           - users > signs out

      3. ValueError: not a price
         At src/cart.py:3, in a file you changed
         1 failed:
           - cart > rounds

    ALL TESTS (8: 8 on main, 8 in yours)
      New failures            8

    """
}

fn wrapped_failure(name: Str, cause: Str, line: Int) -> Text {
  trace = "java.lang.RuntimeException: wrapped\n\tat shop.Orders.load(Orders.java:7)\n"
    + "Caused by: {cause}\n\tat shop.Db.open(Db.java:{line})\n\t... 1 more"
  case_failing(name, "java.lang.RuntimeException", "wrapped", trace)
}

test "a Java failure leads to its cause, and nowhere if two files have its name" with scenarios {
  pads = case_failing(
    "pads",
    "java.lang.IllegalStateException",
    "no width was set",
    "\tat mail.Util.pad(Util.java:2)",
  )
  yours = testsuite("mail", [pads])
    + testsuite("reports", [
      wrapped_failure("sums", "java.io.IOException: the stream is closed", 8),
      wrapped_failure("counts", "java.sql.SQLException: no such schema", 4),
    ])
    + testsuite("orders", [
      wrapped_failure("beforeAll", "java.net.ConnectException: the host refused", 4),
      "<testcase name='saves'><skipped/></testcase>",
    ])
  before = passing_suite("mail", ["pads"])
    + passing_suite("reports", ["sums", "counts"])
    + passing_suite("orders", ["saves"])
  diff = """
    diff --git a/src/mail/Util.java b/src/mail/Util.java
    index c80136d..f65aa4a 100644
    --- a/src/mail/Util.java
    +++ b/src/mail/Util.java
    @@ -1,3 +1,3 @@
     mail util 1
    -mail util 2
    +pad()
     mail util 3
    diff --git a/src/shop/Db.java b/src/shop/Db.java
    index ac7d53e..b587ee1 100644
    --- a/src/shop/Db.java
    +++ b/src/shop/Db.java
    @@ -3,3 +3,3 @@ db 2
     db 3
    -db 4
    +open(url)
     db 5
    diff --git a/src/shop/Orders.java b/src/shop/Orders.java
    index 9523d99..be7fd5b 100644
    --- a/src/shop/Orders.java
    +++ b/src/shop/Orders.java
    @@ -6,3 +6,3 @@ orders 5
     orders 6
    -orders 7
    +db.connect()
     orders 8
    diff --git a/src/shop/Util.java b/src/shop/Util.java
    index e1376e1..616fd1d 100644
    --- a/src/shop/Util.java
    +++ b/src/shop/Util.java
    @@ -1,3 +1,3 @@
     shop util 1
    -shop util 2
    +trim()
     shop util 3

    """
  ran = run_on([testsuites(before)], [testsuites(yours)], diff: diff)
  expect ran.exit_code == 1
  expect ran.stdout == """
    Your build has 4 new failures, from 3 likely causes.

    NEW FAILURES (4)

      1. ConnectException: the host refused
         At src/shop/Db.java:4, a line you changed
         1 failed, blocking 1 more:
           - orders > beforeAll  (not on main)
         Also: SQLException: no such schema
         1 failed:
           - reports > counts

      2. IllegalStateException: no width was set
         1 failed:
           - mail > pads

      3. IOException: the stream is closed
         At src/shop/Orders.java:7, a line you changed
         1 failed:
           - reports > sums

    BLOCKED BY A FAILURE (1)
      By orders > beforeAll  (ConnectException: the host refused)
        - orders > saves

    ALL TESTS (5: 4 on main, 5 in yours)
      New failures            4
      Blocked by a failure    1

    """
}

fn error_in_cart(message: Str, line: Int? = none, element: Str = "failure") -> Text {
  frame = if line is some(number) { "\n    at run (/home/me/src/cart.js:{number}:1)" } else { "" }
  "<{element} type='Error' message='{message}'>Error: {message}{frame}</{element}>"
}

test "other tests get their lead, or what I did to their file" with scenarios {
  (cart, users) = ("test/cart.test.js", "test/users.test.js")
  before = testsuite("cart", [
    testcase("saves", file: cart),
    testcase("totals", error_in_cart("no price", 3), file: cart),
    testcase("ships", error_in_cart("no carrier", 1), file: cart),
    testcase("rounds", error_in_cart("off by a cent"), file: cart),
    testcase("merges", file: cart),
    testcase("lists", file: cart),
  ])
  legacy = testsuite("legacy", [
    testcase("exports a fax", error_in_cart("no modem"), file: "/ci/shop/test/old.test.js"),
  ])
  old_users = testsuite("users", [
    testcase("signs in", file: users),
    testcase("changes a password", error_in_cart("too weak"), file: users),
  ])
  now = testsuite("cart", [
    testcase("saves", error_in_cart("the store is busy", 3, "flakyFailure"), file: cart),
    testcase("totals", error_in_cart("no tax", 6), file: cart),
    testcase("ships", error_in_cart("no carrier", 3), file: cart),
    testcase("rounds", file: cart),
    testcase("merges", "<skipped/>", file: cart),
    testcase("lists", file: cart),
  ])
  new_users = testsuite("users", [testcase("changes a password", file: users)])
  diff = """
    diff --git a/src/cart.js b/src/cart.js
    index ca9e95f..7c44bda 100644
    --- a/src/cart.js
    +++ b/src/cart.js
    @@ -2,3 +2,3 @@ cart 1
     cart 2
    -cart 3
    +await save()
     cart 4
    diff --git a/test/cart.test.js b/test/cart.test.js
    index 3c393da..d351e8c 100644
    --- a/test/cart.test.js
    +++ b/test/cart.test.js
    @@ -3,3 +3,2 @@ test 2
     test 3
    -test 4
     test 5
    diff --git a/test/old.test.js b/test/old.test.js
    deleted file mode 100644
    index d881517..0000000
    --- a/test/old.test.js
    +++ /dev/null
    @@ -1,2 +0,0 @@
    -old 1
    -old 2

    """
  ran = run_on(
    [testsuites(before + legacy + old_users)],
    [testsuites(now + new_users)],
    "--all",
    diff: diff,
  )
  expect ran.exit_code == 4
  expect ran.stdout == """
    No new failures, but 4 tests need a look.

    FAILING DIFFERENTLY (1)
      - cart > totals  (now Error: no tax; before Error: no price; at src/cart.js:6, in a file you changed)

    DISAPPEARED (2)
      - legacy > exports a fax  (failed on main; you deleted its file)
      - users > signs in

    NEWLY SKIPPED (1)
      - cart > merges  (you changed its file)

    FLAKY (1)
      - cart > saves  (passed on main, flaky in yours; at src/cart.js:3, a line you changed)

    FIXED (2)
      - cart > rounds  (you changed its file)
      - users > changes a password

    STILL FAILING (1)
      - cart > ships  (at src/cart.js:3, a line you changed)

    STILL PASSING (1)
      - cart > lists

    ALL TESTS (9: 9 on main, 7 in yours)
      Failing differently     1
      Disappeared             2
      Newly skipped           1
      Flaky                   1
      Fixed                   2
      Still failing           1
      Still passing           1

    """
}

test "a deleted file is said to be, though a new one has its last name" with scenarios {
  ran = run_on(
    [testsuites(testcase("totals", file: "/ci/cart/index.js"))],
    [testsuites(testcase("rounds", file: "/me/tax/index.js"))],
    diff: diff_deleting("cart/index.js") + diff_adding("tax/index.js", 1),
  )
  expect ran.stdout.contains("DISAPPEARED (1)\n  - totals  (you deleted its file)\n")
}

test "a diff only adds notes to the report of failures that have no traces" (project: Project)
    with scenarios {
  before = project.reports(is_main: true).join("")
  now = project.reports(is_main: false).join("")
  plain = run_on([testsuites(before)], [testsuites(now)], "--all", diff: "")
  ran = run_on(
    [testsuites(before)],
    [testsuites(now)],
    "--all",
    diff: diff_adding("shop.js", 1) + diff_deleting("twin.js"),
  )
  var without_notes = copy ran.stdout
  for note in ["you changed its file", "you deleted its file"] {
    without_notes = without_notes.replace("  ({note})", "").replace("; {note})", ")")
  }

  expect CommandResult { ..ran, stdout: without_notes } == plain
}

test "a note is about main's own file, even if the one that it's paired with is in doubt"
    with scenarios {
  before = """
    <testsuite name="index" file="/ci/cart/index.js">
      <testcase name="works"><failure message="boom"/></testcase>
      <testcase name="merges two carts"/>
    </testsuite>
    <testsuite name="users" file="/ci/users.js">
      <testcase name="signs in"/>
      <testcase name="resets a password"/>
    </testsuite>
    <testsuite name="orders" file="/ci/orders.js">
      <testcase name="saves"/>
    </testsuite>
    """
  now = """
    <testsuite name="index" file="/me/tax/index.js">
      <testcase name="works"/>
    </testsuite>
    <testsuite name="users" file="/me/users.js">
      <testcase name="signs in"/>
    </testsuite>
    <testsuite name="orders" file="/me/orders.js">
      <testcase name="saves"/>
    </testsuite>
    """
  diff = """
    diff --git a/cart/index.js b/cart/index.js
    deleted file mode 100644
    --- a/cart/index.js
    +++ /dev/null
    @@ -1 +0,0 @@
    -before
    diff --git a/tax/index.js b/tax/index.js
    --- a/tax/index.js
    +++ b/tax/index.js
    @@ -1 +1 @@
    -before
    +now
    diff --git a/users.js b/users.js
    --- a/users.js
    +++ b/users.js
    @@ -3 +3 @@
    -before
    +now

    """
  ran = run_on([testsuites(before)], [testsuites(now)], diff: diff)
  expect ran.exit_code == 4
  expect ran.stdout == """
    No new failures, but 2 tests need a look.

    DISAPPEARED (2)
      - index > merges two carts  (you deleted its file)
      - users > resets a password  (you changed its file)

    PASSING AFTER A CHANGE (1)
      - index > works  (failed on main; was works in /ci/cart/index.js; you changed its file)

    ALL TESTS (5: 5 on main, 3 in yours)
      Disappeared             2
      Passing after a change  1
      Still passing           2

    """
}

test "a Java failure's file has its package and is in its cause, but a lead may be further out"
    with scenarios {
  before = """
    <testsuite name="api">
      <testcase name="totals"/>
      <testcase name="counts"/>
      <testcase name="signs in"/>
      <testcase name="loads"/>
    </testsuite>
    """
  now = """
    <testsuite name="api">
      <testcase name="totals"><failure message="expected 3 but was 4">java.lang.AssertionError: expected 3 but was 4
        at org.junit.Assert.fail(Assert.java:8)
        at shop.cart.ApiTest.run(ApiTest.java:9)</failure></testcase>
      <testcase name="counts"><failure message="expected 3 but was 4">java.lang.AssertionError: expected 3 but was 4
        at org.junit.Assert.fail(Assert.java:8)
        at shop.cart.ApiTest.run(ApiTest.java:14)</failure></testcase>
      <testcase name="signs in"><failure message="expected 3 but was 4">java.lang.AssertionError: expected 3 but was 4
        at org.junit.Assert.fail(Assert.java:8)
        at shop.users.ApiTest.run(ApiTest.java:20)</failure></testcase>
      <testcase name="loads"><failure message="wrapped">java.lang.RuntimeException: wrapped
        at shop.Orders.load(Orders.java:7)
        Caused by: java.lang.NullPointerException
        at shop.tax.Rates.find(Rates.java:5)</failure></testcase>
    </testsuite>
    """
  diff = """
    diff --git a/src/Orders.java b/src/Orders.java
    --- a/src/Orders.java
    +++ b/src/Orders.java
    @@ -7 +7 @@
    -before
    +now

    """
  ran = run_on([testsuites(before)], [testsuites(now)], diff: diff)
  expect ran.exit_code == 1
  expect ran.stdout == """
    Your build has 4 new failures, from 3 likely causes.

    NEW FAILURES (4)

      1. expected <value> but was <value>
         For example: expected 3 but was 4
         2 failed in ApiTest.java:
           - api > totals
           - api > counts

      2. expected 3 but was 4
         1 failed in ApiTest.java:
           - api > signs in

      3. NullPointerException
         At src/Orders.java:7, a line you changed
         1 failed in Rates.java:
           - api > loads

    ALL TESTS (4: 4 on main, 4 in yours)
      New failures            4

    """
}

test "a Python failure's file needs no line number, and a lead needs no .py file" with scenarios {
  before = """
    <testsuite name="pages">
      <testcase name="renders"/>
      <testcase name="sums"/>
    </testsuite>
    """
  now = """
    <testsuite name="pages">
      <testcase name="renders"><failure message="3 != 4">File "tests/test_pages.py", line 4, in renders
        File "shop/views.py", line 8, in show
        File "templates/cart.html", line 2, in top</failure></testcase>
      <testcase name="sums"><failure message="5 != 6">File "tests/test_pages.py", line 9, in sums
        File "shop/views.py"</failure></testcase>
    </testsuite>
    """
  diff = """
    diff --git a/shop/views.py b/shop/views.py
    --- a/shop/views.py
    +++ b/shop/views.py
    @@ -1 +1 @@
    -before
    +now
    diff --git a/templates/cart.html b/templates/cart.html
    --- a/templates/cart.html
    +++ b/templates/cart.html
    @@ -1 +1 @@
    -before
    +now

    """
  ran = run_on([testsuites(before)], [testsuites(now)], diff: diff)
  expect ran.exit_code == 1
  expect ran.stdout == """
    Your build has 2 new failures, from 2 likely causes.

    NEW FAILURES (2)

      1. 3 != 4
         At templates/cart.html:2, in a file you changed
         1 failed in test_pages.py:
           - pages > renders

      2. 5 != 6
         1 failed in views.py:
           - pages > sums

    ALL TESTS (2: 2 on main, 2 in yours)
      New failures            2

    """
}
