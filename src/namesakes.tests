import ./results { Attempt }
import ./samples { failed, listed, namesake, sample }

// Returns the tests of a build whose one report has a listing of "a" for each of these.
fn tests_listed(listings: List<List<Attempt>>) -> List<Test> {
  tests_of([listings.map(attempts => listed("a", attempts))], []).0
}

test "once a name is listed after a pass, its earlier listings are tests of their own too" {
  expect tests_listed([[failed()], [:passed], [:skipped("")]])
    == [namesake("a", 1, [failed()]), namesake("a", 2), namesake("a", 3, [:skipped("")])]
}

test "a listing that passed on a retry has passed, and keeps its retries" {
  expect tests_listed([[failed(), :passed], [failed(), failed()]])
    == [namesake("a", 1, [failed(), :passed]), namesake("a", 2, [failed(), failed()])]
}

test "listings that never follow a pass are retries" {
  expect tests_listed([[:skipped("")], [failed()], [:passed]])
    == [sample("a", [:skipped(""), failed(), :passed])]
}

test "a name that's shared in your build is shared on main, in each of its reports" {
  main = tests_of(
    [[listed("a", [failed("x")]), listed("a", [failed("y")])], [listed("a")]],
    [[listed("a"), listed("a")]],
  ).0
  expect main == [namesake("a", 1, [failed("x"), :passed]), namesake("a", 2, [failed("y")])]
}

// Returns whether a failure and then a pass in your file are two tests.
fn is_shared(shared_on_main: Str, also_on_main: Str, your_file: Str) -> Bool {
  main = [shared_on_main, shared_on_main, also_on_main].map(file => listed("a", file: file))
  yours: Report = [listed("a", [failed()], your_file), listed("a", file: your_file)]
  tests_of([main], [yours]).1.size == 2
}

test is_shared {
  "/ci/a.js", "/ci/b.js", "/ci/a.js"       => true
  "/ci/a.js", "/ci/b.js", "/me/a.js"       => true
  "/ci/a.js", "/ci/b.js", "/me/b.js"       => false
  "/ci/x/a.js", "/ci/y/a.js", "/ci/y/a.js" => false
  "x/a.js", "b.js", "y/a.js"               => false
}
