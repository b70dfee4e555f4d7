import ./comparison { compare }
import ./samples { diff_adding, diff_deleting, failed, failed_at, in_file, namesake, sample }

test "each section says what its tests did on main, and the totals count every test" {
  main = [
    sample("s > breaks"),
    sample("s > deleted", [failed()]),
    sample("s > mended", [failed()]),
    sample("s > muted", [failed()]),
    sample("s > shaky", [failed(), :passed]),
    sample("s > steady"),
  ]
  yours = [
    sample("s > breaks", [failed()]),
    sample("s > mended"),
    sample("s > muted", [:skipped("")]),
    sample("s > shaky", [failed()]),
    sample("s > steady"),
  ]
  expect write(compare(main, yours), shows_all: false) == """
    Your build has 1 new failure, from 1 likely cause.

    NEW FAILURES (1)

      1. boom
         1 failed:
           - s > breaks

    DISAPPEARED (1)
      - s > deleted  (failed on main)

    NEWLY SKIPPED (1)
      - s > muted  (failed on main)

    FLAKY (1)
      - s > shaky  (flaky on main, failed in yours)

    FIXED (1)
      - s > mended

    ALL TESTS (6: 6 on main, 5 in yours)
      New failures            1
      Disappeared             1
      Newly skipped           1
      Flaky                   1
      Fixed                   1
      Still passing           1

    """
}

test "a long list is shortened, and routine tests are left out, unless all are asked for" {
  main = List.filled_by(13, number => sample("case{number}"))
  comparison = compare(main, [sample("case0")])
  short = write(comparison, shows_all: false)
  expect short.starts_with("No new failures, but 12 tests need a look.\n")
  expect short.contains("  - case10\n    and 2 more (--all lists them)\n")
  expect not short.contains("case0")
  expect write(comparison, shows_all: true).count("  - case") == 13
}

test "a name can't control the terminal or forge a line" {
  report = write(compare([sample("a\u{1b}[2J\nFIXED")], []), shows_all: false)
  expect report.contains("  - a\u{fffd}[2J\u{fffd}FIXED\n")
}

test "new failures are grouped by cause, with the largest group first" {
  yours = [
    sample("tax > rounds", [failed("assert 3 == 4")]),
    sample("cart > loads", [failed("IOError: port 4001 is closed")]),
    sample("users > saves", [failed("IOError: port 4002 is closed")]),
    sample("quiet", [failed("")]),
  ]
  report = write(compare(yours.map(test => sample(test.full_name())), yours), shows_all: false)
  expect report.cut_text("\nALL TESTS").0 == """
    Your build has 4 new failures, from 3 likely causes.

    NEW FAILURES (4)

      1. IOError: port <n> is closed
         For example: port 4001 is closed
         2 failed:
           - cart > loads
           - users > saves

      2. assert 3 == 4
         1 failed in tax:
           - tax > rounds

      3. (no message)
         1 failed:
           - quiet

    """
}

test "a test that changed says what it was" {
  main = [sample("s > f[0]", [failed()]), sample("s > g", [failed("disk full")])]
  yours = [sample("s > f[1]"), sample("s > g", [failed("no table")])]
  report = write(compare(main, yours), shows_all: false)
  expect report.contains("PASSING AFTER A CHANGE (1)\n  - s > f[1]  (failed on main; was f[0])\n")
  expect report.contains("FAILING DIFFERENTLY (1)\n  - s > g  (now no table; before disk full)\n")
}

test "a move is shown even if the test still passes" {
  report = write(compare([sample("a > pays")], [sample("b > pays")]), shows_all: false)
  expect report.contains("NEW PARAMETERS (1)\n  - b > pays  (was a > pays)\n")
}

test "a failed setup step counts the tests that it blocked, and comes before smaller groups" {
  main = [sample("adds"), sample("db > reads"), sample("db > writes")]
  yours = [
    sample("adds", [failed("overflow")]),
    sample("db > beforeAll", [failed("no database")]),
    sample("db > reads", [:skipped("")]),
  ]
  report = write(compare(main, yours), shows_all: false)
  expect report.contains("  1. no database\n     1 failed, blocking 2 more:\n")
  expect report.contains("""
    BLOCKED BY A FAILURE (2)
      By db > beforeAll  (no database)
        - db > reads
        - db > writes
    """)
}

test "a test that moved to another file names the old one" {
  var before = sample("s > pays"), now = sample("s > pays")
  before.place.file = "cart.js"
  now.place.file = "checkout.js"
  expect write(compare([before], [now]), shows_all: false).contains("(was pays in cart.js)")
}

test "a move between two files with the same last name is shown" {
  stays = in_file("/ci/tax/a.js", sample("rounds"))
  main = [in_file("/ci/cart/a.js", sample("pays")), stays]
  yours = [in_file("/ci/tax/a.js", sample("pays")), stays]
  expect write(compare(main, yours), shows_all: false).contains("(was pays in /ci/cart/a.js)")
}

test "namesakes follow a move or a rename together, and keep their numbers" {
  (now, was) =
    each(("b > pays by card", "a > pays by card"), ("a > pays by a card", "pays by card"))
  main = [namesake("a > pays by card", 1), namesake("a > pays by card", 2)]
  report = write(compare(main, [namesake(now, 1), namesake(now, 2)]), shows_all: false)
  expect report.contains("PARAMETERS (2)\n  - {now}  (was {was})\n  - {now} #2  (was {was} #2)\n")
}

test "a lookalike's file is its first note, unless it has no file or its number sets it apart" {
  yours: List<Test> = [
    in_file("cart.js", namesake("works", 1)),
    in_file("cart.js", namesake("works", 2)),
    sample("works"),
  ]
  main = yours + [in_file("/ci/tax.js", sample("works", [failed()]))]
  report = write(compare(main, yours), shows_all: true)
  expect report.contains("DISAPPEARED (1)\n  - works  (in /ci/tax.js; failed on main)\n")
  expect report.contains("STILL PASSING (3)\n  - works  (in cart.js)\n  - works #2\n  - works\n")
}

fn write_with(diff: Str, main: List<Test>, yours: List<Test>) -> Text {
  write(compare(main, yours), shows_all: false, changes: Changes(diffs.parse(diff)))
}

test "a lead is a test's last note, and never comes from main's trace" {
  on_my_line = failed_at("cart.js:3")
  main = [
    sample("a > moves", [failed()]),
    sample("differs", [failed("no tax")]),
    sample("gone", [on_my_line, :passed]),
    sample("steadied", [on_my_line, :passed]),
  ]
  yours = [
    sample("b > moves", [on_my_line]),
    sample("differs", [failed_at("cart.js:4")]),
    sample("steadied"),
  ]
  report = write_with(diff_adding("src/cart.js", 3), main, yours)
  expect report.contains("moves  (was a > moves; at src/cart.js:3, a line you changed)\n")
  expect report.contains("(now boom; before no tax; at src/cart.js:4, in a file you changed)\n")
  expect report.contains("gone  (flaky on main, not in yours)\n")
  expect report.contains("steadied  (flaky on main, passed in yours)\n")
}

test "a test's file is fitted among all of the diff's files" {
  main = [
    in_file("/ci/old/a.js", sample("removed")),
    in_file("a.js", sample("unsure")),
    in_file("mode/b.js", sample("silent")),
    in_file("new/a.js", sample("f[0]", [failed()])),
    sample("nowhere"),
  ]
  diff = diff_deleting("old/a.js")
    + diff_adding("new/a.js", 1)
    + diff_adding("b.js", 1)
    + "diff --git a/mode/b.js b/mode/b.js\nold mode 100644\nnew mode 100755\n"
  report = write_with(diff, main, [in_file("new/a.js", sample("f[1]"))])
  expect report.contains("removed  (you deleted its file)\n  - unsure\n  - silent\n  - nowhere\n")
  expect report.contains("f[1]  (failed on main; was f[0]; you changed its file)\n")
}

test "titles that differ only in the spaces at their ends print alike, so their files are named" {
  main = [in_file("a.js", sample("s > pays ")), in_file("b.js", sample("s >  pays"))]
  expect write(compare(main, []), shows_all: false)
    .contains("  - s > pays  (in a.js)\n  - s > pays  (in b.js)\n")
}
