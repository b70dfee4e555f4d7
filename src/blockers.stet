// Traces the tests that didn't run to the failure that kept them from running.
import ./names
import ./results { Place, Test, ever_failed }
import ./words { template_of }

const name_ends = ascii_set(" \t\r\n\"'`()[]<>,;:.#")

// A build's failed setup steps, by the suite that each one prepares.
pub type FailedSetups { by_suite: Map<Text, List<Size>> }

pub spec fn FailedSetups.all_failed_in(self, tests: [Test]) -> Bool {
  every _, steps in @by_suite {
    every step in steps { ever_failed(tests, step) }
  }
}

pub fn FailedSetups.new(tests: [Test]) -> FailedSetups {
  claim result.all_failed_in(tests)

  var by_suite = Map<Text, List<Size>>()
  for position, test in tests {
    if test.has_failed() and names.is_setup_step(test.name) {
      by_suite.get_or_insert(dotted_path(test.place.suites), []).push(position)
    }
  }

  FailedSetups { by_suite }
}

// Python and Java nest by dots, as in shop.cart.TestTotals, so those count as levels too.
pub fn dotted_path(suites: [Text]) -> Text { suites.join(".") }

// Returns the failed step of the nearest suite around this place. `tests` is what `new` was given.
pub fn FailedSetups.around(self, tests: [Test], place: Place) -> Size? {
  proved require @all_failed_in(tests)
  claim result is none or ever_failed(tests, result)

  var path = dotted_path(place.suites)
  loop {
    if @by_suite.get(path) is some(steps) {
      for step in steps {
        if tests[step].place.may_share_file(place) { return step }
      }
    }

    if path.is_empty() { return none }
    path.truncate(path.bytes.find_last('.') else 0)
  }
}

// Returns, for each test that was skipped, the test whose failure is to blame, if there is one.
pub fn trace_skips(tests: [Test], setups: FailedSetups) -> List<Size?> {
  proved require setups.all_failed_in(tests)
  claim result.size == tests.size
  claim every blocker in result { blocker is none or ever_failed(tests, blocker) }

  index = NameIndex(tests)
  var blockers: List<Size?> = List.filled(tests.size, none)
  var dependents = Map<Size, List<Size>>(), traced = List<Size>()
  for position, test in tests {
    if test.status() != :skipped { continue }
    named = index.named_by(test, position)
    if named is some(other) and tests[other].has_failed() {
      blockers[position] = other
    } else {
      blockers[position] = setups.around(tests, test.place)
      if named is some(other) { dependents.get_or_insert(other, []).push(position) }
    }

    if blockers[position] is not none { traced.push(position) }
  }

  // A test that depends on a blocked test is blocked by the same failure.
  while traced.pop() is some(blocked) {
    for dependent in dependents.get(blocked) else continue {
      if blockers[dependent] is none {
        blockers[dependent] = blockers[blocked]
        traced.push(dependent)
      }
    }
  }

  blockers
}

// The tests that failed or were skipped. `anywhere` has none for a name that several of them have.
// A reason can't say which it means of a suite's tests whose names print alike, so they count as
// one: the first that failed, if any.
data NameIndex { nearby: Map<(Place, Text), Size> = Map(), anywhere: Map<Text, Size?> = Map() }

fn NameIndex.new(tests: [Test]) -> NameIndex {
  var index = NameIndex {}
  for position, test in tests {
    if test.status() == :passed or test.name == results.unlisted_failure_name { continue }
    name = "{test.printed_name().trim_suffix("()")}"
    if name.is_empty() { continue }
    if index.nearby.get((test.place, name)) is some(earlier)
        and tests[earlier].printed_name() == test.printed_name() {
      if tests[earlier].has_failed() or not test.has_failed() { continue }
      if index.anywhere[name] == earlier { _ = index.anywhere.swap_remove(name) }
    }

    index.nearby[(test.place, name)] = position
    index.anywhere[name] = if index.anywhere.has(name) { none } else { position }
  }

  index
}

// Returns the test that a skipped test's reason blames, as in "test_pay depends on test_login".
fn NameIndex.named_by(self, test: Test, position: Size) -> Size? {
  for attempt in test.attempts {
    :skipped(reason) = attempt else continue
    for name in blamed_names(reason) {
      found = @nearby.get((test.place, name)) else (@anywhere.get(name) else continue)
      if found is some(other) and other != position { return other }
    }
  }

  none
}

// Returns each part of a reason that could be a test's name, with the likeliest first.
fn blamed_names(reason: Str) -> List<Text> {
  lower = reason.lower_ascii()
  if not lower.contains("depend") and not lower.contains("fail") { return [] }
  var candidates = List<Text>()
  for line in reason.lines() {
    if line.cut_text("depends on ").1 is some(name) { candidates.push(name.trim()) }
  }

  candidates + template_of(reason, "").values + reason.split_in(name_ends).map(word => "{word}")
}
