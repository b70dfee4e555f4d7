import ./gists

fn frames(trace: Str) -> Text {
  frames_of(Failure { trace }).map(frame => "{frame.path} {frame.line}").join(", ")
}

test "a frame gives its whole path and its line, in each form" {
  (line, frame) = each(
    ("at total (/me/src/cart.js:12:9) \{", "/me/src/cart.js 12"),
    (`at C:\me\cart.js:12:9`, `C:\me\cart.js 12`),
    ("at app//shop.Cart.total(Cart.java:12)", "Cart.java 12"),
    ("at total (src/my cart.js:12:9)", "src/my cart.js 12"),
    ("at async /my shop/my cart.js:12:9", "/my shop/my cart.js 12"),
    ("at GET /a (app/(shop)/page.js:12:9)", "app/(shop)/page.js 12"),
    ("at app/(shop)/page.js:12:9", "app/(shop)/page.js 12"),
    ("at eval (eval at run (/me/cart.js:12:9), <anonymous>:1:1)", "/me/cart.js 12"),
    ("at file:///me/caf%C3%A9.mjs:12:9", "file:///me/café.mjs 12"),
    ("at total (\u{1b}[36msrc/cart.js\u{1b}[0m:12:9)", "src/cart.js 12"),
    (`File "/my shop/bin/cart", line 12, in total`, "/my shop/bin/cart 12"),
    ("shop/cart.py:12: KeyError", "shop/cart.py 12"),
    ("\t/me/cart.go:12 +0x1d", "/me/cart.go 12"),
    ("./lib/cart.rb:12:in 'total'", "./lib/cart.rb 12"),
  )
  expect frames(line) == frame
}

test "a line is no frame if it has no line number, is a library's or only mentions a location" {
  line = each(
    `File "cart.py"`,
    "at shop.Cart.total(Cart.java)",
    "at total (cart.js:99999999999999999999:1)",
    "at call (/me/node_modules/post/cart.js:12:4)",
    `File "/venv/site-packages/cart.py", line 12, in total`,
    "Error: see cart.js:12",
  )
  expect frames(line) == ""
}

test "the innermost frame is Python's last and another language's first" {
  expect frames("at f (a.js:1:1)\nat g (b.js:2:1)") == "a.js 1, b.js 2"
  expect frames("a.go:1 +0x1\nb.go:2 +0x2") == "a.go 1, b.go 2"
  expect frames("File \"a\", line 1\nFile \"b.html\", line 2") == "b.html 2, a 1"
  expect frames("a.py:1: in f\nb.py:2: in g\nc.pyx:3: KeyError") == "c.pyx 3, b.py 2, a.py 1"
  expect frames("File \"a.py\", line 1\nat f (b.js:2:1)\nat g (c.js:3:1)")
    == "a.py 1, b.js 2, c.js 3"
}

test "each cause is further in than the frames above it" {
  trace = """
    shop.OrderException: can't save
      at shop.A.f(A.java:1)
      at shop.B.f(B.java:2)
    Caused by: shop.DbException: can't open
      at shop.C.f(C.java:3)
    Caused by: java.net.ConnectException: Connection refused
      at java.base/sun.nio.ch.Net.connect(Net.java:579)
      at shop.D.f(D.java:4)
      at shop.E.f(E.java:5)
    """
  expect frames(trace) == "D.java 4, E.java 5, C.java 3, A.java 1, B.java 2"
}

// Returns what each of the two readings makes of one trace.
fn file_and_frames(trace: Str) -> Text {
  "{gists.gist_of(Failure { trace }).file}; {frames(trace)}"
}

test file_and_frames {
  "at shop.Cart.total(Cart.java:12)"               => "shop/Cart.java; Cart.java 12"
  "at f (a.js:1)\nCaused by: x\nat g (b.js:2)"     => "b.js; b.js 2, a.js 1"
  `File "a.py"`                                    => "a.py; "
  "at f (a.js:99999999999999999999)"               => "a.js; "
  "File \"a.py\", line 1\nFile \"b.html\", line 2" => "a.py; b.html 2, a.py 1"
  `File "a"b.py", line 1`                          => `a; a"b.py 1`
}

test "any frame's line number is in its trace" (before: Text, after: Text) {
  for start in ["", "at ", "File \""] {
    trace = "{start}{before}.js:12{after}"
    for frame in frames_of(Failure { trace }) {
      expect scrubbing.without_colors(trace).contains("{frame.line}")
    }
  }
}

table JavaLine | text: Str {
  heading      | "java.lang.AssertionError:"
  cause        | "Caused by: java.io.IOException: closed"
  junit        | "\tat org.junit.Assert.fail(Assert.java:8)"
  mockito      | "  at org.mockito.Mockito.verify(Mockito.java:9)"
  own          | "\tat shop.Cart.total(Cart.java:12)"
}

test "Gradle's app// before each frame changes nothing" (
  lines: List<JavaLine>,
  is_message_too: Bool,
) {
  trace = lines.map(line => line.text).join("\n")
  plain = Failure { message: if is_message_too { trace } else { "" }, trace }
  gradle = Failure {
    message: plain.message.replace("at ", "at app//"),
    trace: trace.replace("at ", "at app//"),
  }

  expect gists.gist_of(gradle) == gists.gist_of(plain)
  expect frames_of(gradle) == frames_of(plain)
}
