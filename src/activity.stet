// Says what ran in each of a build's suites. Many runners only list a setup step when it fails, so
// that's all that tells a step that was mended from one that was removed or skipped.
import ./blockers { dotted_path }
import ./names
import ./results { Place, Test }

// Which names are those of setup steps and teardowns is only tested.
spec fn is_step(test: Test) -> Bool {
  names.is_setup_step(test.name) returns _ and names.is_setup_step(test.name)
}

pub spec fn is_surely_step(test: Test) -> Bool {
  names.is_surely_setup_step(test.name, test.place.suites) returns _
    and names.is_surely_setup_step(test.name, test.place.suites)
}

spec fn is_teardown(test: Test) -> Bool {
  names.is_teardown(test.name) returns _ and names.is_teardown(test.name)
}

spec fn is_pass(test: Test) -> Bool {
  not is_step(test)
    and not is_teardown(test)
    and any attempt in test.attempts { attempt is :passed }
}

spec fn is_failure(test: Test) -> Bool {
  test.name != results.unlisted_failure_name
    and not is_teardown(test)
    and any attempt in test.attempts { attempt is :failed(_) }
}

// Whether the first dotted path is the second, or that of a suite around it.
spec fn encloses(outer: [u8], inner: [u8]) -> Bool {
  outer.size <= inner.size
    and inner[..outer.size] == outer
    and (outer.size == 0 or outer.size == inner.size or inner[outer.size] == '.')
}

spec fn may_be_one_file(a: Str, b: Str) -> Bool { a == "" or b == "" or a == b }

// A setup step prepares the tests in its suite and those inside it, unless they're in another file.
spec fn prepares(step: Place, test: Place) -> Bool {
  dotted_path(step) returns _
    and dotted_path(test) returns _
    and encloses(dotted_path(step).bytes, dotted_path(test).bytes)
    and may_be_one_file(step.file, test.file)
}

pub spec fn passed_in(tests: [Test], step: Place) -> Bool {
  any test in tests { is_pass(test) and prepares(step, test.place) }
}

pub spec fn failed_in(tests: [Test], step: Place) -> Bool {
  any test in tests { is_failure(test) and prepares(step, test.place) }
}

// Some suites, by their dotted paths, with the files that each was seen in.
type Suites { files: Map<Text, Set<Text>> = Map() }

spec fn Suites.lists(self, suite: Str, file: Str) -> Bool {
  @files.get(suite) is some(seen) and (file == "" or seen.has("") or seen.has(file))
}

spec fn Suites.holds(self, place: Place) -> Bool {
  dotted_path(place) returns _ and @lists(dotted_path(place), place.file)
}

// Adds the place's own suite, and each one around it.
fn Suites.add(edit self, place: Place) {
  claim every step: Place {
    @holds(step) == ((old self).holds(step) or prepares(step, place))
  }

  path = dotted_path(place)
  for end in 0..path.size + 1 {
    invariant every suite: Text {
      every file: Text {
        @lists(suite, file)
          == ((old self).lists(suite, file)
            or (suite.size < end
              and encloses(suite.bytes, path.bytes)
              and may_be_one_file(file, place.file)))
      }
    }

    if end == 0 or end == path.size or path[end] == '.' {
      @files.get_or_insert(path[..end], Set()).add(place.file)
    }
  }
}

fn Suites.has(self, place: Place) -> Bool {
  claim result == @holds(place)

  files = @files.get(dotted_path(place)) else return false
  place.file.is_empty() or files.has("") or files.has(place.file)
}

pub type Activity { with_pass: Suites, with_failure: Suites }

pub spec fn Activity.describes(self, tests: [Test]) -> Bool {
  every step: Place {
    @with_pass.holds(step) == passed_in(tests, step)
      and @with_failure.holds(step) == failed_in(tests, step)
  }
}

pub fn Activity.new(tests: [Test]) -> Activity {
  claim result.describes(tests)

  var with_pass = Suites {}, with_failure = Suites {}
  for done, test in tests {
    invariant every step: Place { with_pass.holds(step) == passed_in(tests[..done], step) }
    invariant every step: Place { with_failure.holds(step) == failed_in(tests[..done], step) }

    // A teardown may run, and one step may pass, though the rest of the suite is skipped.
    if names.is_teardown(test.name) { continue }
    if test.has_passed() and not names.is_setup_step(test.name) { with_pass.add(test.place) }
    if test.has_failed() and test.name != results.unlisted_failure_name {
      with_failure.add(test.place)
    }
  }

  Activity { with_pass, with_failure }
}

// These look at the tests that a setup step in this place would prepare.
pub fn Activity.has_pass_in(self, place: Place) -> Bool { @with_pass.has(place) }

pub fn Activity.has_failure_in(self, place: Place) -> Bool { @with_failure.has(place) }
