// The files that tests are in: how they're paired across checkouts, and when the report names them.
import server/scenarios
import ../main { run_on }
import ../models/listings { Outcome, expected_section }
import ./elements { accepts, rejects, testcase, testsuite, testsuites }
import ./printed { test_lines }

test "files with the same last name are told apart in another checkout" with scenarios {
  stays = `<testcase name="stays"/>`
  before = testsuite("form", [stays, rejects], file: "/ci/cart/index.js")
    + testsuite("form", [stays], file: "/ci/tax/index.js")
  unchanged = run_on([before], [before.replace("/ci/", "/me/")])
  expect unchanged.exit_code == 0 and unchanged.stdout.starts_with("No new failures.\n\nALL TESTS")

  now = testsuite("form", [stays], file: "/me/cart/index.js")
    + testsuite("form", [stays, accepts], file: "/me/tax/index.js")
  expect run_on([before], [now]).stdout.contains("PASSING AFTER A CHANGE (1)")
}

test "an old failure isn't new in another checkout, though a twin file has its name"
    with scenarios {
  before = testsuite("form", [rejects], file: "/ci/cart/index.js")
    + testsuite("form", [accepts], file: "/ci/tax/index.js")
  expect run_on([before], [before.replace("/ci/", "/me/")]).exit_code == 0
}

test "a setup step doesn't block another file with the same last name" with scenarios {
  before = testsuite("form", [accepts], file: "/ci/tax/index.js")
  now = testsuite("form", [testcase("beforeAll", "<failure/>")], file: "/ci/cart/index.js")
    + testsuite("form", [testcase("accepts", "<skipped/>")], file: "/ci/tax/index.js")
  expect run_on([before], [now]).stdout.contains("NEWLY SKIPPED")
}

table FileName | path: Str {
  top          | "index.js"
  cart         | "cart/index.js"
  tax          | "tax/index.js"
  old_cart     | "old/cart/index.js"
  other        | "cart/other.js"
}

data FileListing { file: FileName, is_setup: Bool, outcome: Outcome }

// Both builds have every file, and `checkout` goes before each path.
fn report_in(checkout: Str, listings: [FileListing]) -> Text {
  FileName.all
    .map(file => {
      cases = listings.filter(case => case.file == file).map(case => {
        name = if case.is_setup { "beforeAll" } else { "works" }
        testcase(name, case.outcome.xml)
      })

      testsuite("form", ["<testcase name='stays'/>", cases.join("")], file: "{checkout}{file.path}")
    })
    .join("")
}

test "where the builds were checked out makes no difference" (
  before: List<FileListing>,
  now: List<FileListing>,
  has_two_checkouts: Bool,
) with scenarios {
  checkout = if has_two_checkouts { "/home/me/" } else { "/ci/" }
  relative = run_on([report_in("", before)], [report_in("", now)], "--all")
  absolute = run_on([report_in("/ci/", before)], [report_in(checkout, now)], "--all")
  expect absolute.exit_code == relative.exit_code
  expect absolute.stdout.replace(checkout, "") == relative.stdout
}

test "deleting a failing file isn't a fix, though a new one has its last name" with scenarios {
  boom = `<failure message="boom"/>`
  ran = run_on(
    [
      testsuite("index", [testcase("works", boom)], file: "/ci/cart/index.js")
        + testsuite("users", [testcase("signs in", boom)], file: "/ci/users.js")
        + testsuite("orders", [testcase("saves")], file: "/ci/orders.js"),
    ],
    [
      testsuite("index", [testcase("works")], file: "/home/tax/index.js")
        + testsuite("users", [testcase("signs in")], file: "/home/users.js")
        + testsuite("orders", [testcase("saves")], file: "/home/orders.js"),
    ],
  )
  expect ran.exit_code == 0
  expect ran.stdout == """
    No new failures.

    FIXED (1)
      - users > signs in

    PASSING AFTER A CHANGE (1)
      - index > works  (failed on main; was works in /ci/cart/index.js)

    ALL TESTS (3: 3 on main, 3 in yours)
      Fixed                   1
      Passing after a change  1
      Still passing           1

    """
}

// A file's folder in each build. Those with the same `shift` differ by the same folders.
table Move  | before: Str | now: Str      | shift: Str {
  checkout  | "/ci/"      | "/home/"      | "ci to home"
  subfolder | "/ci/cart/" | "/home/cart/" | "ci to home"
  shard     | "/ci/"      | `C:\me\`      | "ci to me"
  replaced  | "/ci/cart/" | "/home/tax/"  | "cart to tax"
  unchanged | "/ci/"      | "/ci/"        | "none"
  relative  | "cart/"     | "cart/"       | ""
}

test "a test in another folder is fixed just if most paths changed alike, and is otherwise unmoved" (
  files: List<(Move, Outcome, Outcome)>,
) with scenarios {
  absolute = files.map(file => file.0.shift).filter(shift => shift != "")
  var before = "", now = "", expected = List<(Text, Text)>()
  for at, (move, main_outcome, your_outcome) in files {
    before.add(
      testsuite("s{at}", [testcase("works", main_outcome.xml)], file: "{move.before}f{at}.js")
    )
    now.add(testsuite("s{at}", [testcase("works", your_outcome.xml)], file: "{move.now}f{at}.js"))
    is_usual = 2 * absolute.count(shift => shift == move.shift) > absolute.size
    section = expected_section([main_outcome], [your_outcome], move.before == move.now or is_usual)
    former = if section == "PASSING AFTER A CHANGE" { "works in {move.before}f{at}.js" } else { "" }

    expected.push(("{section}: s{at} > works", former))
  }

  ran = run_on([testsuites(before)], [testsuites(now)], "--all")
  listed: List<(Text, Text)> = test_lines(ran.stdout).map(line => {
    ("{line.section}: {line.label}", "{line.former_name() else ""}")
  })

  expect listed.sorted() == expected.sorted()
}

test "a test that prints like another is shown with its file" with scenarios {
  tax = testsuite("index", [testcase("works")], file: "tax/index.js")
  cart = `<testsuite name="index" file="cart/index.js">`
    + `<testcase name="works">BODY</testcase><testcase name="rounds">BODY</testcase></testsuite>`
  ran = run_on(
    [cart.replace("BODY", "") + tax],
    [cart.replace("BODY", `<failure message="no such field"/>`) + tax],
  )
  expect ran.exit_code == 1
  expect ran.stdout == """
    Your build has 2 new failures, from 1 likely cause.

    NEW FAILURES (2)

      1. no such field
         2 failed:
           - index > works  (in cart/index.js)
           - index > rounds

    ALL TESTS (3: 3 on main, 3 in yours)
      New failures            2
      Still passing           1

    """
}

test "no two tests print alike, wherever their files are and whatever became of them" (
  before: List<FileListing>,
  now: List<FileListing>,
) with scenarios {
  ran = run_on([report_in("/ci/", before)], [report_in("/me/", now)], "--all")
  listed = test_lines(ran.stdout)
  labels = listed.map(line => (line.label[..], line.notes.strip_prefix("in /me/")?.cut(';').0))
  expect Set.of(labels).size == labels.size
  for (label, file) in labels {
    expect (file is not none) == (labels.count(other => other.0 == label) > 1)
  }
}
