// Puts every test from either build in one category.
import ./blockers { FailedSetups }
import ./causes
import ./pairing
import ./results { Status, Test }

// The report lists them in this order. It only counts the routine ones, unless it's asked for all.
pub table Category     | title: Str               | is_routine: Bool {
  new_failure          | "New failures"           | false
  blocked              | "Blocked by a failure"   | false
  failing_differently  | "Failing differently"    | false
  disappeared          | "Disappeared"            | false
  newly_skipped        | "Newly skipped"          | false
  flaky                | "Flaky"                  | false
  fixed                | "Fixed"                  | false
  passing_after_change | "Passing after a change" | false
  still_failing        | "Still failing"          | true
  newly_passing        | "Newly passing"          | true
  still_skipped        | "Still skipped"          | true
  still_passing        | "Still passing"          | true
}

// One test, with its position in each build that has it. If it's blocked, `blocker` is the position
// in your build of the failure that kept it from running.
pub data Entry { main: Size?, yours: Size?, category: Category, blocker: Size? = none }

// Only a test that has stopped running can be blocked.
fn Entry.blamed_on(self, blocker: Size?) -> Entry {
  has_stopped = @category is :newly_skipped | :disappeared
  if has_stopped and blocker is not none {
    Entry { ..self, category: :blocked, blocker }
  } else {
    self
  }
}

pub data Comparison { main: List<Test>, yours: List<Test>, entries: List<Entry> }

table category_of(main: Status, yours: Status) -> Category {
  :flaky   | _        => :flaky
  _        | :flaky   => :flaky
  _        | :absent  => :disappeared
  :skipped | :skipped => :still_skipped
  _        | :skipped => :newly_skipped
  :failed  | :failed  => :still_failing
  _        | :failed  => :new_failure
  :failed  | :passed  => :fixed
  :passed  | :passed  => :still_passing
  _        | :passed  => :newly_passing
}

// A pair that isn't plainly the same test is a guess. In case it's wrong, it can't make a removed
// test count as fixed, or pass off a different failure as an old one.
fn category_of_pair(main: Test, yours: Test) -> Category {
  category = category_of(main.status(), yours.status())
  is_sure = main.is_same_as(yours)
  if category == :fixed and not is_sure { return :passing_after_change }
  if category == :still_failing and not causes.fails_the_same_way(main, yours) {
    return if is_sure { :failing_differently } else { :new_failure }
  }

  category
}

pub fn status_at(tests: [Test], position: Size?) -> Status {
  if position is some(at) { tests[at].status() } else { :absent }
}

// The entries are your tests in order, and then the tests that only main has.
pub fn compare(take main: List<Test>, take yours: List<Test>) -> Comparison {
  pairs = pairing.pair_tests(main, yours)
  setups = FailedSetups(yours)
  skip_blockers = blockers.trace_skips(yours, setups)
  var entries = List<Entry>()
  for position, partner in pairs.to_main {
    category = if partner is some(at) {
      category_of_pair(main[at], yours[position])
    } else {
      category_of(:absent, yours[position].status())
    }

    entry = Entry { main: partner, yours: position, category }
    entries.push(entry.blamed_on(skip_blockers[position]))
  }

  for position, partner in pairs.to_yours {
    if partner is none {
      category = category_of(main[position].status(), :absent)

      // Some runners leave out the tests that a failed setup step kept from running.
      entry = Entry { main: position, yours: none, category }
      entries.push(entry.blamed_on(setups.around(yours, main[position].place)))
    }
  }

  Comparison { main, yours, entries }
}

pub type Verdict = all_well | needs_a_look | broken

// A test that isn't a new failure can still hide one, if it no longer runs or no longer passes.
table may_hide_a_break(main: Status, yours: Status) -> Bool {
  _                            | :absent  => true
  :passed or :failed or :flaky | :skipped => true
  :flaky                       | :failed  => true
  _                            | _        => false
}

pub fn Comparison.needs_a_look(self, entry: Entry) -> Bool {
  entry.category == :failing_differently
    or may_hide_a_break(status_at(@main, entry.main), status_at(@yours, entry.yours))
}

pub fn Comparison.verdict(self) -> Verdict {
  if @entries.any(entry => entry.category == :new_failure) { return :broken }
  if @entries.any(entry => @needs_a_look(entry)) { :needs_a_look } else { :all_well }
}

pub fn Comparison.entries_in(self, category: Category) -> List<Entry> {
  @entries.filter(entry => entry.category == category)
}

// Returns the test as your build has it, or else as main does.
pub fn Comparison.test_of(self, entry: Entry) -> read Test {
  if entry.yours is some(position) { return @yours[position] }
  @main[entry.main else panic("an entry has a test from at least one build")]
}

// Returns whether the entry pairs two tests whose places or names differ.
pub fn Comparison.is_guess(self, entry: Entry) -> Bool {
  entry.main is some(main)
    and entry.yours is some(yours)
    and not @main[main].is_same_as(@yours[yours])
}
