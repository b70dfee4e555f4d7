// Traces each skipped test to the failure that kept it from running: a test that its reason names,
// or else a setup step around it.
import ./results { Place, Test, ever_failed }
import ./setup_steps { FailedSetups }
import ./words { template_of }

const name_ends = ascii_set(" \t\r\n\"'`()[]<>,;:.#")

// Returns, for each test that was skipped, the test whose failure is to blame, if there is one.
pub fn trace_skips(tests: [Test], setups: FailedSetups) -> List<Size?> {
  proved require setups.all_failed_in(tests)
  claim result.size == tests.size
  claim every blocker in result { blocker is none or ever_failed(tests, blocker) }

  index = NameIndex(tests)
  var blockers: List<Size?> = List.filled(tests.size, none)
  var dependents = Map<Size, List<Size>>(), traced = List<Size>()
  for position, test in tests {
    if test.status() != :skipped { continue }
    named = index.named_by(test, position)
    if named is some(other) and tests[other].has_failed() {
      blockers[position] = other
    } else {
      blockers[position] = setups.around(tests, test.place)
      if named is some(other) { dependents.get_or_insert(other, []).push(position) }
    }

    if blockers[position] is not none { traced.push(position) }
  }

  // A test that depends on a blocked test is blocked by the same failure.
  while traced.pop() is some(blocked) {
    for dependent in dependents.get(blocked) else continue {
      if blockers[dependent] is none {
        blockers[dependent] = blockers[blocked]
        traced.push(dependent)
      }
    }
  }

  blockers
}

// The tests that failed or were skipped. `anywhere` has none for a name that several of them have.
// A reason can't say which it means of a suite's tests whose names print alike, so they count as
// one: the first that failed, if any.
data NameIndex { nearby: Map<(Place, Text), Size> = Map(), anywhere: Map<Text, Size?> = Map() }

fn NameIndex.new(tests: [Test]) -> NameIndex {
  var index = NameIndex {}
  for position, test in tests {
    if test.status() == :passed or test.name == results.unlisted_failure_name { continue }
    name = "{test.printed_name().trim_suffix("()")}"
    if name.is_empty() { continue }
    if index.nearby.get((test.place, name)) is some(earlier)
        and tests[earlier].printed_name() == test.printed_name() {
      if tests[earlier].has_failed() or not test.has_failed() { continue }
      if index.anywhere[name] == earlier { _ = index.anywhere.swap_remove(name) }
    }

    index.nearby[(test.place, name)] = position
    index.anywhere[name] = if index.anywhere.has(name) { none } else { position }
  }

  index
}

// Returns the test that a skipped test's reason blames, as in "test_pay depends on test_login".
fn NameIndex.named_by(self, test: Test, position: Size) -> Size? {
  for attempt in test.attempts {
    :skipped(reason) = attempt else continue
    for name in blamed_names(reason) {
      found = @nearby.get((test.place, name)) else (@anywhere.get(name) else continue)
      if found is some(other) and other != position { return other }
    }
  }

  none
}

// Returns each part of a reason that could be a test's name, with the likeliest first.
fn blamed_names(reason: Str) -> List<Text> {
  lower = reason.lower_ascii()
  if not lower.contains("depend") and not lower.contains("fail") { return [] }
  var candidates = List<Text>()
  for line in reason.lines() {
    if line.cut_text("depends on ").1 is some(name) { candidates.push(name.trim()) }
  }

  candidates + template_of(reason, "").values + reason.split_in(name_ends).map(word => "{word}")
}
