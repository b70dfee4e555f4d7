#!/usr/bin/env python3
"""Runs the built program, $PROGRAM, on large builds in the shapes that are hardest to pair."""
import os
import re
import subprocess
import time

COUNT = 100_000


def word(number):
    """Spells a number in letters, since digits in a name would count as a parameter."""
    return "x" + "".join("abcdefghij"[int(digit)] for digit in str(number))


def case(suite, name, body=""):
    return f'<testcase classname="{suite}" name="{name}">{body}</testcase>\n'


def failure(message):
    frames = "\n\tat org.junit.Runner.run(Runner.java:10)" * 20
    return f'<failure message="{message}">{message}{frames}</failure>'


def check(title, main, yours, first_line, totals, options=()):
    for path, cases in ("main.xml", main), ("yours.xml", yours):
        with open(path, "w") as file:
            file.write("<testsuite>" + "".join(cases) + "</testsuite>")
    started = time.monotonic()
    ran = subprocess.run(
        [os.environ["PROGRAM"], "main.xml", "yours.xml", *options], capture_output=True, text=True, timeout=120
    )
    print(f"{title}: {time.monotonic() - started:.1f} s")
    assert ran.stdout.startswith(first_line + "\n"), (title, ran.stdout[:500], ran.stderr)
    rows = re.findall(r"  (\D+?) +([\d,]+)\n", ran.stdout.split("\nALL TESTS")[1])
    found = {name: int(count.replace(",", "")) for name, count in rows}
    assert found == totals, (title, found)
    return ran.stdout


numbers = range(COUNT)
check(
    "every suite moves, and a tenth of the tests fail",
    [case(f"com.shop.{word(n // 10)}Test", word(n % 10)) for n in numbers],
    [
        case(f"org.shop.{word(n // 10)}Test", word(n % 10), failure(f"port {n} is closed") * (n % 10 == 0))
        for n in numbers
    ],
    "Your build has 10,000 new failures, from 1 likely cause.",
    {"New failures": 10_000, "Still passing": 90_000},
)
check(
    "every test in one suite is renamed",
    [case("s", f"checks old {word(n)} total") for n in numbers],
    [case("s", f"checks new {word(n)} total") for n in reversed(numbers)],
    "No new failures.",
    {"Still passing": COUNT},
)
check(
    "every case of one test gets another parameter",
    [case("s", f"f[eur-{n}]") for n in numbers],
    [case("s", f"f[eur-{n}-net]") for n in range(COUNT + 1)],
    "No new failures.",
    {"Newly passing": 1, "Still passing": COUNT},
)
check(
    "each test depends on the next, and the last one fails",
    [case("s", word(n)) for n in numbers],
    [case("s", word(n), f'<skipped message="depends on {word(n + 1)}"/>') for n in numbers[:-1]]
    + [case("s", word(COUNT - 1), failure("no database"))],
    "Your build has 1 new failure, from 1 likely cause.",
    {"New failures": 1, "Blocked by a failure": COUNT - 1},
)
check(
    "every test fails in its own way",
    [case("s", word(n)) for n in numbers],
    [case("s", word(n), f'<error message="no {word(n)}"/>') for n in numbers],
    "Your build has 100,000 new failures, from 100,000 likely causes.",
    {"New failures": COUNT},
)
check(
    "every test has the same name, one breaks and the last is deleted",
    [case("s", "works") for n in numbers],
    [case("s", "works", failure("no default") * (n == COUNT // 2)) for n in numbers[:-1]],
    "Your build has 1 new failure, from 1 likely cause.",
    {"New failures": 1, "Disappeared": 1, "Still passing": COUNT - 2},
)
check(
    "every test has a namesake that breaks, and every suite moves",
    [case(f"com.shop.{word(n // 10)}Test", word(n % 5)) for n in numbers],
    [case(f"org.shop.{word(n // 10)}Test", word(n % 5), '<error message="no"/>' * (n % 10 >= 5)) for n in numbers],
    "Your build has 50,000 new failures, from 1 likely cause.",
    {"New failures": COUNT // 2, "Still passing": COUNT // 2},
)
check(
    "every test has a namesake that passes after it breaks, and every suite moves",
    [case(f"com.shop.{word(n // 10)}Test", word(n % 5)) for n in numbers],
    [case(f"org.shop.{word(n // 10)}Test", word(n % 5), '<error message="no"/>' * (n % 10 < 5)) for n in numbers],
    "Your build has 50,000 new failures, from 1 likely cause.",
    {"New failures": COUNT // 2, "Still passing": COUNT // 2},
)


def in_checkout(checkout):
    return [
        f'<testcase file="{checkout}/{word(n // 10)}/test/index.js" name="{word(n % 10)}">'
        + '<error message="no"/>' * (n % 10 == 0)
        + "</testcase>\n"
        for n in numbers
    ]


check(
    "every file has the same last name, in two checkouts",
    in_checkout("/ci/shop"),
    in_checkout("/home/me/shop"),
    "No new failures.",
    {"Still failing": 10_000, "Still passing": 90_000},
)


def in_own_file(checkout, n, has_failed):
    message = f'<error message="cannot open {checkout}/rates.json"/>'
    return f'<testcase file="{checkout}/{word(n)}/index.js" name="works">{message * has_failed}</testcase>\n'


check(
    "every test prints alike and failed on main, and a third of them ran in another folder",
    [in_own_file("/ci", n, True) for n in numbers],
    [in_own_file("/me" if n % 3 else "/shard", n, n % 2 == 0) for n in numbers],
    "No new failures.",
    {"Fixed": 33_333, "Passing after a change": 16_667, "Still failing": 50_000},
)

check(
    "every file has a step in a suite of one name, and a half of them are mended and the rest deleted",
    [f'<testcase file="{word(n)}.js" classname="shop.api" name="beforeAll"><error/></testcase>' for n in numbers],
    [f'<testcase file="{word(n // 2 * 2)}.js" classname="shop.api.Cart" name="{word(n)}"/>' for n in numbers],
    "No new failures, but 50,000 tests need a look.",
    {"Disappeared": COUNT // 2, "Fixed": COUNT // 2, "Newly passing": COUNT},
)
check(
    "every suite's step is gone, and a half of the suites that are inside by a dot ran on main",
    [case(word(n), "beforeAll", "<error/>") + case(f"{word(n)}.save", "works", "<skipped/>" * (n % 2)) for n in numbers],
    [case(f"{word(n)}.save", "works") for n in numbers],
    "No new failures, but 50,000 tests need a look.",
    {"Disappeared": COUNT // 2, "Fixed": COUNT // 2, "Newly passing": COUNT // 2, "Still passing": COUNT // 2},
)


def bare_assertion(n):
    library = "\n\tat app//org.junit.Assert.fail(Assert.java:8)" * 19
    own = f"\n\tat app//shop.{word(n // 10)}.ApiTest.run(ApiTest.java:9)"
    return f'<failure message="expected 3 but was 4">AssertionError{library}{own}</failure>'


check(
    "every case moves to the next suite, where those that passed fail a bare assertion",
    [case(word(n // 10), f"returns {n}", bare_assertion(n) * (n % 2)) for n in numbers],
    [case(word(n // 10 + 1), f"returns {n}", bare_assertion(n)) for n in numbers],
    "Your build has 50,000 new failures, from 10,000 likely causes.",
    {"New failures": COUNT // 2, "Still failing": COUNT // 2},
)


def traced(n):
    own = "".join(f"\n    at run (/home/me/shop/lib/{word(depth)}/index.js:9:1)" for depth in range(9))
    library = "\n    at next (/home/me/shop/node_modules/mocha/lib/runner.js:10:1)" * 10
    changed = f"\n    at total (/home/me/shop/src/{word(n % 5_000)}/index.js:12:9)"
    return f'<error message="no {word(n)}">Error{own}{changed}{library}</error>'


# Each of its 5,000 files has the same last name, and 20 added lines.
with open("change.diff", "w") as diff:
    for n in range(5_000):
        path = f"src/{word(n)}/index.js"
        diff.write(f"diff --git a/{path} b/{path}\n--- a/{path}\n+++ b/{path}\n@@ -0,0 +1,20 @@\n" + "+run()\n" * 20)

passing = [case("s", word(n)) for n in numbers]
broken = [case("s", word(n), traced(n)) for n in numbers]
check(
    "every test fails in its own way, with a long trace",
    passing,
    broken,
    "Your build has 100,000 new failures, from 100,000 likely causes.",
    {"New failures": COUNT},
)
report = check(
    "the same, with a diff of 100,000 lines",
    passing,
    broken,
    "Your build has 100,000 new failures, from 5,000 likely causes.",
    {"New failures": COUNT},
    ["--diff", "change.diff"],
)
assert report.count("/index.js:12, a line you changed\n") == 5_000
report = check(
    "every test has disappeared from a file of that diff",
    [f'<testcase file="/ci/src/{word(n % 5_000)}/index.js" name="{word(n)}"/>' for n in numbers],
    [],
    "No new failures, but 100,000 tests need a look.",
    {"Disappeared": COUNT},
    ["--diff", "change.diff", "--all"],
)
assert report.count("  (you changed its file)\n") == COUNT
