test "Java: the innermost exception, and its first frame that isn't a library's" {
  trace = """
    shop.OrderException: can't save
      at shop.Orders.save(Orders.java:10)
    Caused by: java.net.ConnectException: Connection refused
      at java.base/sun.nio.ch.Net.connect(Net.java:579)
      at shop.Pool.open(Pool.java:31)
      at shop.Orders.save(Orders.java:8)
    """
  expect gist_of(Failure { kind: "shop.OrderException", message: "can't save", trace })
    == Gist { kind: "ConnectException", line: "Connection refused", file: "shop/Pool.java" }
}

test "Jest: there's only a trace, and it has colors" {
  trace = """
    TypeError: \u{1b}[31mtotal is not a function\u{1b}[0m
        at call (/ci/node_modules/lodash/index.js:1:2)
        at checkOut (C:\\ci\\src\\cart.js:12:5)
    """
  expect gist_of(Failure { trace })
    == Gist { kind: "TypeError", line: "total is not a function", file: `C:\ci\src\cart.js` }
}

test "Python: the last frame is the innermost" {
  gist = Gist { kind: "KeyError", line: "'price'", file: "shop/cart.py" }
  trace = """
    Traceback (most recent call last):
      File "tests/test_cart.py", line 4, in test_total
      File "shop/cart.py", line 9, in total
    KeyError: 'price'
    """
  expect gist_of(Failure { trace }) == gist
  pytest = "tests/test_cart.py:4: \nE   KeyError: 'price'\nshop/cart.py:9: KeyError"
  expect gist_of(Failure { message: "KeyError: 'price'", trace: pytest }) == gist
}

test "Go: the message is in the log" {
  trace = "=== RUN   TestCart\n    cart_test.go:12: no such table\n--- FAIL: TestCart (0.00s)"
  expect gist_of(Failure { message: "Failed", trace })
    == Gist { line: "no such table", file: "cart_test.go" }
}

test "Node: a failed hook's cause is in its trace" {
  trace = """
    [Error [ERR_TEST_FAILURE]: failed running before hook] \{
      failureType: 'hookFailed',
      cause: Error: no database
          at SuiteContext.<anonymous> (file:///ci/db.test.mjs:5:43)
    """
  expect gist_of(Failure { kind: "hookFailed", message: "failed running before hook", trace })
    == Gist { kind: "Error", line: "no database", file: "file:///ci/db.test.mjs" }
}

test "a first line that only introduces the next is joined to it" {
  expect gist_of(Failure { message: "\nCan't start:\n\n  port in use\nmore" }).line
    == "Can't start: port in use"
  expect gist_of(Failure {}) == Gist {}
}
