// Short ways to write tests' results.
import ./results { Attempt, Failure, Listing, Place, Test }

// `path` is the suites and then the name, as in "shop > cart > adds an item".
pub fn sample(path: Str, attempts: List<Attempt> = [:passed]) -> Test {
  var suites = path.split_text(" > ").map(part => "{part}")
  name = suites.pop() else panic("a split has at least one part")
  Test { place: Place { suites }, name, attempts }
}

// The same, as one report lists it.
pub fn listed(path: Str, attempts: List<Attempt> = [:passed], file: Str = "") -> Listing {
  test = in_file(file, sample(path, attempts))
  Listing { place: test.place, name: test.name, attempts }
}

pub fn namesake(path: Str, number: Int, attempts: List<Attempt> = [:passed]) -> Test {
  Test { ..sample(path, attempts), number }
}

pub fn failed(message: Str = "boom") -> Attempt { :failed(Failure { message }) }

pub fn in_file(file: Str, test: Test) -> Test {
  Test { ..test, place: Place { ..test.place, file } }
}

// `locations` has spaces between them, as in "cart.js:12 cart.test.js:5".
pub fn failed_at(locations: Str, message: Str = "boom") -> Attempt {
  trace = locations.words().map(location => "at run ({location}:1)").join("\n")
  :failed(Failure { message, trace })
}

pub fn diff_adding(path: Str, line: Int) -> Text {
  "--- a/{path}\n+++ b/{path}\n@@ -{line} +{line} @@\n-before\n+now\n"
}

pub fn diff_deleting(path: Str) -> Text { "--- a/{path}\n+++ /dev/null\n@@ -1 +0,0 @@\n-before\n" }
