// Puts every test from either build in one category.
import ./pairing
import ./results { Status, Test }

// The report lists them in this order.
pub table Category | title: Str {
  new_failure      | "New failures"
  disappeared      | "Disappeared"
  newly_skipped    | "Newly skipped"
  flaky            | "Flaky"
  fixed            | "Fixed"
  still_failing    | "Still failing"
  newly_passing    | "New or no longer skipped, and passing"
  still_skipped    | "Still skipped"
  still_passing    | "Still passing"
}

// One test, with its position in each build that has it.
pub data Entry { main: Size?, yours: Size?, category: Category }

pub data Comparison { main: List<Test>, yours: List<Test>, entries: List<Entry> }

table category_of(main: Status, yours: Status) -> Category {
  :flaky   | _        => :flaky
  _        | :flaky   => :flaky
  _        | :absent  => :disappeared
  :skipped | :skipped => :still_skipped
  _        | :skipped => :newly_skipped
  :failed  | :failed  => :still_failing
  _        | :failed  => :new_failure
  :failed  | :passed  => :fixed
  :passed  | :passed  => :still_passing
  _        | :passed  => :newly_passing
}

pub fn status_at(tests: [Test], position: Size?) -> Status {
  if position is some(at) { tests[at].status() } else { :absent }
}

// The entries are your tests in order, and then the tests that only main has.
pub fn compare(take main: List<Test>, take yours: List<Test>) -> Comparison {
  pairs = pairing.pair_tests(main, yours)
  var entries = List<Entry>()
  for position, partner in pairs.to_main {
    category = category_of(status_at(main, partner), yours[position].status())
    entries.push(Entry { main: partner, yours: position, category })
  }

  for position, partner in pairs.to_yours {
    if partner is none {
      category = category_of(main[position].status(), :absent)
      entries.push(Entry { main: position, yours: none, category })
    }
  }

  Comparison { main, yours, entries }
}
