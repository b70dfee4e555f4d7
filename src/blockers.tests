import ./results { Attempt }
import ./samples { failed, namesake, sample }

fn skipped(path: Str, reason: Str = "") -> Test { sample(path, [Attempt.skipped(reason)]) }

fn blockers_of(tests: [Test]) -> List<Size?> { trace_skips(tests, FailedSetups(tests)) }

test "a skip is traced to the nearest failed setup step around it" {
  expect blockers_of([
    sample("db > beforeAll", [failed()]),
    sample("db > orders > beforeAll", [failed()]),
    skipped("db > orders > refunds > x"),
    skipped("db > users > x"),
    skipped("dbx > x"),
    sample("db > ran"),
  ]) == [none, none, 1, 0, none, none]
}

test "a failure whose name only suggests a setup step still blocks tests" {
  name = each("setup", "::before", "class method", " ")
  expect blockers_of([sample("db > {name}", [failed()]), skipped("db > x")]) == [none, 0]
}

test "a module's setup covers its classes" {
  expect blockers_of([sample("shop.db > setUpModule", [failed()]), skipped("shop.db.Orders > x")])
    == [none, 0]
}

test "a setup step that passed, another file's step and an ordinary failure block nothing" {
  var elsewhere = sample("s > beforeAll", [failed()]), here = skipped("s > x")
  elsewhere.place.file = "a.js"
  here.place.file = "b.js"
  other = each(sample("s > beforeAll"), sample("s > adds", [failed()]), elsewhere)
  expect blockers_of([other, here]) == [none, none]
}

test "a chain of dependencies is followed to the failure, in any order" {
  expect blockers_of([
    skipped("b > test_refund", "test_refund depends on test_pay"),
    skipped("b > test_pay", "previous test failed (test_login)"),
    sample("a > test_login()", [failed()]),
    skipped("c > ships", "depends on makes an order"),
    sample("c > makes an order", [failed()]),
  ]) == [2, 2, none, 4, none]
}

test "a name that several failures have only counts in the test's own suite" {
  expect blockers_of([
    sample("a > login", [failed()]),
    sample("b > login", [failed()]),
    skipped("b > x", "depends on login"),
    skipped("c > x", "depends on login"),
  ]) == [none, none, 1, none]
}

test "a skip that names namesakes is traced to the first that failed, from any suite" {
  expect blockers_of([
    namesake("a > login", 1, [:skipped("")]),
    namesake("a > login", 2, [failed()]),
    namesake("a > login", 3, [failed()]),
    namesake("a > login", 4, [:skipped("")]),
    skipped(each("a > x", "b > x"), "depends on login"),
  ]) == [none, none, none, none, 1]
}

test "a cycle, or a name that's only mentioned, blames nobody" {
  expect blockers_of([skipped("x", "depends on y"), skipped("y", "depends on x")]) == [none, none]
  expect blockers_of([sample("login", [failed()]), skipped("x", "no login on Windows")])
    == [none, none]
}

test "an unlisted failure blocks nothing, even a test that names it" {
  expect blockers_of([
    sample("(unlisted failure)", [failed()]),
    skipped("x"),
    skipped("y", "depends on (unlisted failure)"),
  ]) == [none, none, none]
}

test "a reason names a test without the spaces at its ends, and never names a blank one" {
  expect blockers_of([
    sample("a > login ", [failed()]),
    sample("a >  login", [failed()]),
    sample("a >  ", [failed()]),
    skipped("b > x", "depends on login"),
    skipped("b > y", "fails on Windows (for now)."),
  ]) == [none, none, none, 0, none]
}
