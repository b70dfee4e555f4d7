// Decides which tests a failed setup step blocks, and whether your build mended one of main's.
//
// A step that failed in your build blocks the tests that didn't run in its suite, or in one inside
// it, unless they're in another file. A name that only looks like a step's is enough, and User.save
// is inside User. That's generous, since a wrong guess only misplaces the blame, and never hides
// a break.
//
// Many runners only list a step when it fails. So one that failed on main, and that your build
// lacks, was mended if something ran in its suite, or in one inside it, and not in another file.
// That's strict, since a wrong guess would call a deleted test fixed, and say that all is well:
// - The step has to be named exactly as a runner writes it, by a name that can't have been taken
//   over.
// - A teardown doesn't count, and nor does another step's pass. Both happen in a suite that's
//   skipped.
// - A suite that's inside only by a dot doesn't count if it ran on main, where the step failed.
//   That shows that it's a separate suite, which is why both builds are read.
// - A failure doesn't count if a step of that suite, or of one around it, failed in your build.
part proofs/setup_steps

import ./results { Place, Test, ever_failed }
import ./step_names

// A build's failed setup steps, by the suite that each one prepares.
pub type FailedSetups { by_suite: Map<Text, List<Size>> }

pub spec fn FailedSetups.all_failed_in(self, tests: [Test]) -> Bool {
  every _, steps in @by_suite {
    every step in steps { ever_failed(tests, step) }
  }
}

pub fn FailedSetups.new(tests: [Test]) -> FailedSetups {
  claim result.all_failed_in(tests)

  var by_suite = Map<Text, List<Size>>()
  for position, test in tests {
    if test.has_failed() and step_names.may_be_setup_step(test.name) {
      by_suite.get_or_insert(dotted_path(test.place.suites), []).push(position)
    }
  }

  FailedSetups { by_suite }
}

// Returns the failed step of the nearest suite around this place. `tests` is what `new` was given.
pub fn FailedSetups.around(self, tests: [Test], place: Place) -> Size? {
  proved require @all_failed_in(tests)
  claim result is none or ever_failed(tests, result)

  var path = dotted_path(place.suites)
  loop {
    if @by_suite.get(path) is some(steps) {
      for step in steps {
        if tests[step].place.may_share_file(place) { return step }
      }
    }

    if path.is_empty() { return none }
    path.truncate(path.bytes.find_last('.') else 0)
  }
}

// Python and Java nest by dots, as in shop.cart.TestTotals, so those count as levels too.
fn dotted_path(suites: [Text]) -> Text { suites.join(".") }

// The positions of main's failed steps whose suites have a pass in your build, and a failure.
pub type MendedSteps { by_a_pass: Set<Size> = Set(), by_a_failure: Set<Size> = Set() }

pub spec fn MendedSteps.are_those_of(self, paired: PairedTests) -> Bool {
  every at in 0..paired.main.size {
    @has(at, false) == is_mended(paired, at, false)
      and @has(at, true) == is_mended(paired, at, true)
  }
}

// `successors` has the position in your build of each of main's tests that has a pair.
pub fn MendedSteps.new(main: [Test], yours: [Test], successors: [Size?]) -> MendedSteps {
  spec paired = PairedTests { main, yours, successors }
  claim result.are_those_of(paired)

  var mended = MendedSteps {}

  // Most comparisons have no such step, and needn't spend time on this.
  if not main.any(test => may_have_been_mended(test)) { return mended }
  activity = Activity(main, yours, successors)
  for done, test in main {
    invariant every at in 0..main.size {
      mended.by_a_pass.has(at)
        == (at < done and is_failed_step(main, at) and passed_in(paired, main[at].place))
    }

    invariant every at in 0..main.size {
      mended.by_a_failure.has(at)
        == (at < done and is_failed_step(main, at) and failed_in(paired, main[at].place))
    }

    if not may_have_been_mended(test) { continue }
    if activity.has_pass_in(test.place) { mended.by_a_pass.add(done) }
    if activity.has_failure_in(test.place) { mended.by_a_failure.add(done) }
  }

  mended
}

// Takes the position of a test that only main lists. A blocker could explain a failure, but not a
// pass.
pub fn MendedSteps.has(self, position: Size, is_blocked: Bool) -> Bool {
  @by_a_pass.has(position) or (@by_a_failure.has(position) and not is_blocked)
}

fn may_have_been_mended(test: Test) -> Bool {
  test.status() == :failed
    and step_names.is_surely_setup_step(test.name, test.place.suites)
    and not test.may_be_replaced()
}

// Where your build's passes, and its failures, show that a setup step has run.
type Activity { of_passes: SuitesPastSetup, of_failures: SuitesPastSetup }

spec fn Activity.describes(self, paired: PairedTests) -> Bool {
  every step: Place {
    @of_passes.holds(step) == passed_in(paired, step)
      and @of_failures.holds(step) == failed_in(paired, step)
  }
}

fn Activity.new(main: [Test], yours: [Test], successors: [Size?]) -> Activity {
  spec paired = PairedTests { main, yours, successors }
  claim result.describes(paired)

  run_on_main = suites_run_on_main(main, yours, successors)
  var of_passes = SuitesPastSetup {}, of_failures = SuitesPastSetup {}
  for done, test in yours {
    invariant every step: Place {
      of_passes.holds(step) == any earlier in yours[..done] {
        is_pass(earlier) and prepares(paired, step, earlier.place)
      }
    }

    invariant every step: Place {
      of_failures.holds(step) == any earlier in yours[..done] {
        is_failure(earlier) and prepares(paired, step, earlier.place)
      }
    }

    if counts_as_pass(test) { of_passes.add(test.place, run_on_main, proof_only(paired)) }
    if counts_as_failure(test) { of_failures.add(test.place, run_on_main, proof_only(paired)) }
  }

  Activity { of_passes, of_failures }
}

// These look at the tests that a setup step in this place would prepare.
fn Activity.has_pass_in(self, step: Place) -> Bool { @of_passes.has(step) }

fn Activity.has_failure_in(self, step: Place) -> Bool { @of_failures.has(step) }

// A teardown may run, and one step may pass, though the rest of their suite is skipped.
fn counts_as_pass(test: Test) -> Bool {
  test.has_passed()
    and not step_names.may_be_setup_step(test.name)
    and not step_names.may_be_teardown(test.name)
}

fn counts_as_failure(test: Test) -> Bool {
  test.has_failed()
    and test.name != results.unlisted_failure_name
    and not step_names.may_be_teardown(test.name)
}

// The suites that got past their setup steps, going by the tests that were added.
type SuitesPastSetup {
  nested: SuitesAround = SuitesAround {},
  dotted: DottedPathsAround = DottedPathsAround {},
}

spec fn SuitesPastSetup.holds(self, step: Place) -> Bool {
  @nested.has(step.suites, step.file)
    or (dotted_path(step.suites) returns _ and @dotted.has(dotted_path(step.suites), step.file))
}

fn SuitesPastSetup.has(self, step: Place) -> Bool {
  claim result == @holds(step)

  @nested.has(step.suites, step.file) or @dotted.has(dotted_path(step.suites), step.file)
}

fn SuitesPastSetup.add(
  edit self,
  test: Place,
  run_on_main: SuitesAround,
  paired: ProofOnly<PairedTests>,
) {
  proved require run_on_main.are_those_run_on_main(paired)
  claim every step: Place {
    @holds(step) == ((old self).holds(step) or prepares(paired, step, test))
  }

  @nested.add(test)
  for depth in 1..test.suites.size + 1 {
    invariant every path: Text {
      every file: Text {
        @dotted.has(path, file)
          == ((old @dotted).has(path, file)
            or any done in 1..depth { is_new_within(paired, test, done, path, file) })
      }
    }

    suites = test.suites[..depth]
    if not run_on_main.has(suites, test.file) { @dotted.add(suites, test.file) }
  }
}

fn suites_run_on_main(main: [Test], yours: [Test], successors: [Size?]) -> SuitesAround {
  spec paired = PairedTests { main, yours, successors }
  claim result.are_those_run_on_main(paired)

  var found = SuitesAround {}
  for done, test in main {
    invariant every suites: List<Text> {
      every file: Text {
        found.has(suites, file) == any at in 0..done { ran_within(paired, at, suites, file) }
      }
    }

    if not counts_as_pass(test) and not counts_as_failure(test) { continue }
    found.add(test.place)
    if successors[done] is some(now) { found.add(yours[now].place) }
  }

  found
}

spec fn SuitesAround.are_those_run_on_main(self, paired: PairedTests) -> Bool {
  every suites: List<Text> {
    every file: Text { @has(suites, file) == ran_on_main(paired, suites, file) }
  }
}

// The suites around some tests, as the report nests them, with those tests' files. It says whether
// a suite holds any of the tests, without a search.
type SuitesAround { files: Map<List<Text>, Set<Text>> = Map() }

fn SuitesAround.has(self, suites: [Text], file: Str) -> Bool {
  @files.get(suites) is some(seen) and may_have_file(seen, file)
}

// Adds the place's own suite, and each one around it.
fn SuitesAround.add(edit self, place: Place) {
  claim every suites: List<Text> {
    every file: Text {
      @has(suites, file) == ((old self).has(suites, file) or is_within(place, suites, file))
    }
  }

  for depth in 0..place.suites.size + 1 {
    invariant every suites: List<Text> {
      every file: Text {
        @has(suites, file)
          == ((old self).has(suites, file)
            or (suites.size < depth and is_within(place, suites, file)))
      }
    }

    @files.get_or_insert(place.suites[..depth], Set()).add(place.file)
  }
}

// The same by dotted paths, so that the module shop.db holds the tests of the class shop.db.Orders.
type DottedPathsAround { files: Map<Text, Set<Text>> = Map() }

fn DottedPathsAround.has(self, path: Str, file: Str) -> Bool {
  @files.get(path) is some(seen) and may_have_file(seen, file)
}

// Adds the paths that the last of these suites makes, which are shop.db and shop.db.Orders if it's
// db.Orders and the one around it is shop.
fn DottedPathsAround.add(edit self, suites: [Text], file: Str) {
  claim every path: Text {
    every other: Text {
      @has(path, other)
        == ((old self).has(path, other) or (enters(suites, path) and may_be_one_file(other, file)))
    }
  }

  whole = dotted_path(suites)
  for end in dotted_path(suites[..suites.size - 1]).size + 1..whole.size + 1 {
    invariant every path: Text {
      every other: Text {
        @has(path, other)
          == ((old self).has(path, other)
            or (path.size < end and enters(suites, path) and may_be_one_file(other, file)))
      }
    }

    if end == whole.size or whole[end] == '.' {
      @files.get_or_insert(whole[..end], Set()).add(file)
    }
  }
}

// `seen` is the files that a suite was seen in. An empty one wasn't reported, and may be any.
fn may_have_file(seen: Set<Text>, file: Str) -> Bool {
  file == "" or seen.has("") or seen.has(file)
}
