// Says what ran in each of your build's suites. Many runners only list a setup step when it fails,
// so that's all that tells a step that was mended from one that was removed or skipped.
import ./blockers { dotted_path }
import ./names
import ./results { Place, Test }

// Which names are those of setup steps and teardowns is only tested.
spec fn is_step(test: Test) -> Bool {
  names.is_setup_step(test.name) returns _ and names.is_setup_step(test.name)
}

pub spec fn is_surely_step(test: Test) -> Bool {
  names.is_surely_setup_step(test.name, test.place.suites) returns _
    and names.is_surely_setup_step(test.name, test.place.suites)
}

spec fn is_teardown(test: Test) -> Bool {
  names.is_teardown(test.name) returns _ and names.is_teardown(test.name)
}

spec fn is_pass(test: Test) -> Bool {
  not is_step(test)
    and not is_teardown(test)
    and any attempt in test.attempts { attempt is :passed }
}

spec fn is_failure(test: Test) -> Bool {
  test.name != results.unlisted_failure_name
    and not is_teardown(test)
    and any attempt in test.attempts { attempt is :failed(_) }
}

spec fn may_be_one_file(a: Str, b: Str) -> Bool { a == "" or b == "" or a == b }

// The place is in this suite, or in one that the report nests in it, and isn't in another file.
spec fn is_within(place: Place, suites: [Text], file: Str) -> Bool {
  suites.size <= place.suites.size
    and place.suites[..suites.size] == suites
    and may_be_one_file(file, place.file)
}

// Both builds, and the position in yours of each of main's tests that has a pair.
pub spec data Builds { main: List<Test>, yours: List<Test>, successors: List<Size?> }

// One of this suite's tests ran on main, whether it was there or has moved there since.
spec fn ran_on_main(builds: Builds, suites: [Text], file: Str) -> Bool {
  any at in 0..builds.main.size { ran_within(builds, at, suites, file) }
}

spec fn ran_within(builds: Builds, at: Int, suites: [Text], file: Str) -> Bool {
  0 <= at < builds.main.size
    and (is_pass(builds.main[at]) or is_failure(builds.main[at]))
    and (is_within(builds.main[at].place, suites, file)
      or (builds.successors.get(at) is some(some(now))
        and now < builds.yours.size
        and is_within(builds.yours[now].place, suites, file)))
}

// Whether the first dotted path is the second, or that of a suite around it.
spec fn encloses(outer: [u8], inner: [u8]) -> Bool {
  outer.size <= inner.size
    and inner[..outer.size] == outer
    and (outer.size == inner.size or inner[outer.size] == '.')
}

// The last of these suites is inside the dotted path, and the one around it isn't.
spec fn enters(suites: [Text], path: Str) -> Bool {
  suites.size > 0
    and dotted_path(suites) returns _
    and dotted_path(suites[..suites.size - 1]) returns _
    and dotted_path(suites[..suites.size - 1]).size < path.size
    and encloses(path.bytes, dotted_path(suites).bytes)
}

// The place's suite at this depth is inside the dotted path, and none of its tests ran on main.
spec fn is_new_within(builds: Builds, place: Place, depth: Int, path: Str, file: Str) -> Bool {
  0 < depth <= place.suites.size
    and enters(place.suites[..depth], path)
    and may_be_one_file(file, place.file)
    and not ran_on_main(builds, place.suites[..depth], place.file)
}

// A setup step prepares the tests in its suite and those inside it, unless they're in another file.
// A suite that's inside it only by a dot is a separate one if it ran on main, where the step
// failed.
spec fn prepares(builds: Builds, step: Place, test: Place) -> Bool {
  is_within(test, step.suites, step.file)
    or (dotted_path(step.suites) returns _ and any depth in 1..test.suites.size + 1 {
      is_new_within(builds, test, depth, dotted_path(step.suites), step.file)
    })
}

pub spec fn passed_in(builds: Builds, step: Place) -> Bool {
  any test in builds.yours { is_pass(test) and prepares(builds, step, test.place) }
}

pub spec fn failed_in(builds: Builds, step: Place) -> Bool {
  any test in builds.yours { is_failure(test) and prepares(builds, step, test.place) }
}

// A teardown may run, and one step may pass, though the rest of their suite is skipped.
fn counts_as_pass(test: Test) -> Bool {
  test.has_passed() and not names.is_setup_step(test.name) and not names.is_teardown(test.name)
}

fn counts_as_failure(test: Test) -> Bool {
  test.has_failed()
    and test.name != results.unlisted_failure_name
    and not names.is_teardown(test.name)
}

// `seen` is the files that a suite was seen in. An empty one wasn't reported, and may be any.
fn may_have_file(seen: Set<Text>, file: Str) -> Bool {
  file == "" or seen.has("") or seen.has(file)
}

// Some suites, as the report nests them.
type Suites { files: Map<List<Text>, Set<Text>> = Map() }

fn Suites.has(self, suites: [Text], file: Str) -> Bool {
  @files.get(suites) is some(seen) and may_have_file(seen, file)
}

// Adds the place's own suite, and each one around it.
fn Suites.add(edit self, place: Place) {
  claim every suites: List<Text> {
    every file: Text {
      @has(suites, file) == ((old self).has(suites, file) or is_within(place, suites, file))
    }
  }

  for depth in 0..place.suites.size + 1 {
    invariant every suites: List<Text> {
      every file: Text {
        @has(suites, file)
          == ((old self).has(suites, file)
            or (suites.size < depth and is_within(place, suites, file)))
      }
    }

    @files.get_or_insert(place.suites[..depth], Set()).add(place.file)
  }
}

spec fn Suites.are_those_run_on_main(self, builds: Builds) -> Bool {
  every suites: List<Text> {
    every file: Text { @has(suites, file) == ran_on_main(builds, suites, file) }
  }
}

fn suites_run_on_main(main: [Test], yours: [Test], successors: [Size?]) -> Suites {
  spec builds = Builds { main, yours, successors }
  claim result.are_those_run_on_main(builds)

  var found = Suites {}
  for done, test in main {
    invariant every suites: List<Text> {
      every file: Text {
        found.has(suites, file) == any at in 0..done { ran_within(builds, at, suites, file) }
      }
    }

    if not counts_as_pass(test) and not counts_as_failure(test) { continue }
    found.add(test.place)
    if successors[done] is some(now) { found.add(yours[now].place) }
  }

  found
}

// Some suites, by their dotted paths.
type DottedPaths { files: Map<Text, Set<Text>> = Map() }

fn DottedPaths.has(self, path: Str, file: Str) -> Bool {
  @files.get(path) is some(seen) and may_have_file(seen, file)
}

// Adds the paths that the last of these suites makes, which are shop.db and shop.db.Orders if it's
// db.Orders and the one around it is shop.
fn DottedPaths.add(edit self, suites: [Text], file: Str) {
  claim every path: Text {
    every other: Text {
      @has(path, other)
        == ((old self).has(path, other) or (enters(suites, path) and may_be_one_file(other, file)))
    }
  }

  whole = dotted_path(suites)
  for end in dotted_path(suites[..suites.size - 1]).size + 1..whole.size + 1 {
    invariant every path: Text {
      every other: Text {
        @has(path, other)
          == ((old self).has(path, other)
            or (path.size < end and enters(suites, path) and may_be_one_file(other, file)))
      }
    }

    if end == whole.size or whole[end] == '.' {
      @files.get_or_insert(whole[..end], Set()).add(file)
    }
  }
}

// The suites whose setup steps would prepare one of some tests.
type Preparers { nested: Suites = Suites {}, dotted: DottedPaths = DottedPaths {} }

spec fn Preparers.holds(self, step: Place) -> Bool {
  @nested.has(step.suites, step.file)
    or (dotted_path(step.suites) returns _ and @dotted.has(dotted_path(step.suites), step.file))
}

fn Preparers.has(self, step: Place) -> Bool {
  claim result == @holds(step)

  @nested.has(step.suites, step.file) or @dotted.has(dotted_path(step.suites), step.file)
}

fn Preparers.add(edit self, test: Place, run_on_main: Suites, builds: ProofOnly<Builds>) {
  proved require run_on_main.are_those_run_on_main(builds)
  claim every step: Place {
    @holds(step) == ((old self).holds(step) or prepares(builds, step, test))
  }

  @nested.add(test)
  for depth in 1..test.suites.size + 1 {
    invariant every path: Text {
      every file: Text {
        @dotted.has(path, file)
          == ((old @dotted).has(path, file)
            or any done in 1..depth { is_new_within(builds, test, done, path, file) })
      }
    }

    suites = test.suites[..depth]
    if not run_on_main.has(suites, test.file) { @dotted.add(suites, test.file) }
  }
}

pub type Activity { of_passes: Preparers, of_failures: Preparers }

pub spec fn Activity.describes(self, builds: Builds) -> Bool {
  every step: Place {
    @of_passes.holds(step) == passed_in(builds, step)
      and @of_failures.holds(step) == failed_in(builds, step)
  }
}

// `successors` has the position in your build of each of main's tests that has a pair.
pub fn Activity.new(main: [Test], yours: [Test], successors: [Size?]) -> Activity {
  spec builds = Builds { main, yours, successors }
  claim result.describes(builds)

  run_on_main = suites_run_on_main(main, yours, successors)
  var of_passes = Preparers {}, of_failures = Preparers {}
  for done, test in yours {
    invariant every step: Place {
      of_passes.holds(step) == any earlier in yours[..done] {
        is_pass(earlier) and prepares(builds, step, earlier.place)
      }
    }

    invariant every step: Place {
      of_failures.holds(step) == any earlier in yours[..done] {
        is_failure(earlier) and prepares(builds, step, earlier.place)
      }
    }

    if counts_as_pass(test) { of_passes.add(test.place, run_on_main, proof_only(builds)) }
    if counts_as_failure(test) { of_failures.add(test.place, run_on_main, proof_only(builds)) }
  }

  Activity { of_passes, of_failures }
}

// These look at the tests that a setup step in this place would prepare.
pub fn Activity.has_pass_in(self, step: Place) -> Bool { @of_passes.has(step) }

pub fn Activity.has_failure_in(self, step: Place) -> Bool { @of_failures.has(step) }
