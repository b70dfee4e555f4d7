// Which failures count as the same, between the builds or within a group.
import server/scenarios
import ../main { run_on }
import ./elements { testcase, testsuite, testsuites }

// Takes the messages of three failing tests.
fn api(rates: Str, taxes: Str, cart: Str) -> Text {
  cases = [("loads rates", rates), ("loads taxes", taxes), ("fetches a cart", cart)].map(
    ((name, message)) => testcase(name, "<failure message='{message}'/>")
  )
  testsuite("api", cases)
}

test "a failure isn't changed by its checkout, but is by its file or its status code"
    with scenarios {
  ran = run_on(
    [
      api(
        "cannot open /ci/shop/rates.json",
        "cannot open /ci/shop/taxes.json",
        "request failed, statusCode: 404",
      ),
    ],
    [
      api(
        "cannot open /home/dev/shop/rates.json",
        "cannot open /home/dev/shop/zones.json",
        "request failed, statusCode: 500",
      ),
    ],
  )
  expect ran.exit_code == 4
  expect ran.stdout == """
    No new failures, but 2 tests need a look.

    FAILING DIFFERENTLY (2)
      - api > loads taxes  (now cannot open /home/dev/shop/zones.json; before cannot open /ci/shop/taxes.json)
      - api > fetches a cart  (now request failed, statusCode: 500; before request failed, statusCode: 404)

    ALL TESTS (3: 3 on main, 3 in yours)
      Failing differently     2
      Still failing           1

    """
}

test "bare assertions in different files are different causes" with scenarios {
  before = """
    <testsuite name="cart.tests">
      <testcase name="test_total"/>
      <testcase name="test_count"/>
    </testsuite>
    <testsuite name="users.tests">
      <testcase name="test_age"/>
    </testsuite>
    <testsuite name="shop/cart">
      <testcase name="TestAdd"/>
    </testsuite>
    <testsuite name="shop/users">
      <testcase name="TestList"/>
    </testsuite>
    <testsuite name="shop.CartTest">
      <testcase name="totals"/>
    </testsuite>
    <testsuite name="shop.TaxTest">
      <testcase name="rounds"/>
    </testsuite>
    """
  now = """
    <testsuite name="cart.tests">
      <testcase name="test_total"><failure message="3 != 4">File "cart/tests.py", line 4, in test_total</failure></testcase>
      <testcase name="test_count"><failure message="5 != 6">File "cart/tests.py", line 9, in test_count</failure></testcase>
    </testsuite>
    <testsuite name="users.tests">
      <testcase name="test_age"><failure message="0 != 1">File "users/tests.py", line 4, in test_age</failure></testcase>
    </testsuite>
    <testsuite name="shop/cart">
      <testcase name="TestAdd"><failure message="Failed">handler_test.go:3: got 3, want 4</failure></testcase>
    </testsuite>
    <testsuite name="shop/users">
      <testcase name="TestList"><failure message="Failed">handler_test.go:9: got 0, want 1</failure></testcase>
    </testsuite>
    <testsuite name="shop.CartTest">
      <testcase name="totals"><failure message="expected: &lt;3&gt; but was: &lt;4&gt;">org.opentest4j.AssertionFailedError: expected: &lt;3&gt; but was: &lt;4&gt;
        at app//org.junit.jupiter.api.AssertionUtils.fail(AssertionUtils.java:55)
        at app//shop.CartTest.totals(CartTest.java:9)</failure></testcase>
    </testsuite>
    <testsuite name="shop.TaxTest">
      <testcase name="rounds"><failure message="expected: &lt;3&gt; but was: &lt;4&gt;">org.opentest4j.AssertionFailedError: expected: &lt;3&gt; but was: &lt;4&gt;
        at app//org.junit.jupiter.api.AssertionUtils.fail(AssertionUtils.java:55)
        at app//shop.TaxTest.rounds(TaxTest.java:9)</failure></testcase>
    </testsuite>
    """
  ran = run_on([testsuites(before)], [testsuites(now)])
  expect ran.exit_code == 1
  expect ran.stdout == """
    Your build has 7 new failures, from 6 likely causes.

    NEW FAILURES (7)

      1. <value> != <value>
         For example: 3 != 4
         2 failed in tests.py:
           - cart.tests > test_total
           - cart.tests > test_count

      2. 0 != 1
         1 failed in tests.py:
           - users.tests > test_age

      3. got 3, want 4
         1 failed in handler_test.go:
           - shop/cart > TestAdd

      4. got 0, want 1
         1 failed in handler_test.go:
           - shop/users > TestList

      5. expected: <3> but was: <4>
         1 failed in CartTest.java:
           - shop.CartTest > totals

      6. expected: <3> but was: <4>
         1 failed in TaxTest.java:
           - shop.TaxTest > rounds

    ALL TESTS (7: 7 on main, 7 in yours)
      New failures            7

    """
}

test "statuses, parameters and temporary paths each make one cause across tests" with scenarios {
  before = """
    <testsuite name="cart">
      <testcase name="lists"/>
      <testcase name="converts[eur]"/>
      <testcase name="converts[usd]"/>
      <testcase name="exports"/>
    </testsuite>
    <testsuite name="users">
      <testcase name="signs in"/>
      <testcase name="signs out"/>
      <testcase name="imports"/>
    </testsuite>
    """
  now = """
    <testsuite name="cart">
      <testcase name="lists"><failure message="expect(received).toBe(expected)&#10;&#10;Expected: 200&#10;Received: 500"/></testcase>
      <testcase name="converts[eur]"><failure message="no rate for EUR"/></testcase>
      <testcase name="converts[usd]"><failure message="no rate for USD"/></testcase>
      <testcase name="exports"><failure message="cannot open /tmp/xkq/a.db"/></testcase>
    </testsuite>
    <testsuite name="users">
      <testcase name="signs in"><failure message="expect(received).toBe(expected)&#10;&#10;Expected: 200&#10;Received: 500"/></testcase>
      <testcase name="signs out"><failure message="expect(received).toBe(expected)&#10;&#10;Expected: 200&#10;Received: 404"/></testcase>
      <testcase name="imports"><failure message="cannot open /tmp/pfz/b.db"/></testcase>
    </testsuite>
    """
  ran = run_on([testsuites(before)], [testsuites(now)])
  expect ran.exit_code == 1
  expect ran.stdout == """
    Your build has 7 new failures, from 4 likely causes.

    NEW FAILURES (7)

      1. expect(received).toBe(expected) Expected: 200 Received: 500
         2 failed:
           - cart > lists
           - users > signs in

      2. no rate for <parameter>
         For example: no rate for EUR
         2 failed:
           - cart > converts[eur]
           - cart > converts[usd]

      3. cannot open <temp path>
         For example: cannot open /tmp/xkq/a.db
         2 failed:
           - cart > exports
           - users > imports

      4. expect(received).toBe(expected) Expected: 200 Received: 404
         1 failed:
           - users > signs out

    ALL TESTS (7: 7 on main, 7 in yours)
      New failures            7

    """
}
