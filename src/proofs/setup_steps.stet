// The rule for mended steps, as the claims state it. It's kept apart from the code that it checks.
part of setup_steps

// Which names are those of setup steps and teardowns is only tested.
spec fn is_step(test: Test) -> Bool {
  step_names.may_be_setup_step(test.name) returns _ and step_names.may_be_setup_step(test.name)
}

pub spec fn is_surely_step(test: Test) -> Bool {
  step_names.is_surely_setup_step(test.name, test.place.suites) returns _
    and step_names.is_surely_setup_step(test.name, test.place.suites)
}

spec fn is_teardown(test: Test) -> Bool {
  step_names.may_be_teardown(test.name) returns _ and step_names.may_be_teardown(test.name)
}

spec fn is_pass(test: Test) -> Bool {
  not is_step(test)
    and not is_teardown(test)
    and any attempt in test.attempts { attempt is :passed }
}

spec fn is_failure(test: Test) -> Bool {
  test.name != results.unlisted_failure_name
    and not is_teardown(test)
    and any attempt in test.attempts { attempt is :failed(_) }
}

spec fn may_be_one_file(a: Str, b: Str) -> Bool { a == "" or b == "" or a == b }

// The place is in this suite, or in one that the report nests in it, and isn't in another file.
spec fn is_within(place: Place, suites: [Text], file: Str) -> Bool {
  suites.size <= place.suites.size
    and place.suites[..suites.size] == suites
    and may_be_one_file(file, place.file)
}

// Both builds' tests, and the position in yours of each of main's tests that has a pair.
pub spec data PairedTests { main: List<Test>, yours: List<Test>, successors: List<Size?> }

// One of this suite's tests ran on main, whether it was there or has moved there since.
spec fn ran_on_main(paired: PairedTests, suites: [Text], file: Str) -> Bool {
  any at in 0..paired.main.size { ran_within(paired, at, suites, file) }
}

spec fn ran_within(paired: PairedTests, at: Int, suites: [Text], file: Str) -> Bool {
  0 <= at < paired.main.size
    and (is_pass(paired.main[at]) or is_failure(paired.main[at]))
    and (is_within(paired.main[at].place, suites, file)
      or (paired.successors.get(at) is some(some(now))
        and now < paired.yours.size
        and is_within(paired.yours[now].place, suites, file)))
}

// Whether the first dotted path is the second, or that of a suite around it.
spec fn encloses(outer: [u8], inner: [u8]) -> Bool {
  outer.size <= inner.size
    and inner[..outer.size] == outer
    and (outer.size == inner.size or inner[outer.size] == '.')
}

// The last of these suites is inside the dotted path, and the one around it isn't.
spec fn enters(suites: [Text], path: Str) -> Bool {
  suites.size > 0
    and dotted_path(suites) returns _
    and dotted_path(suites[..suites.size - 1]) returns _
    and dotted_path(suites[..suites.size - 1]).size < path.size
    and encloses(path.bytes, dotted_path(suites).bytes)
}

// The place's suite at this depth is inside the dotted path, and none of its tests ran on main.
spec fn is_new_within(paired: PairedTests, place: Place, depth: Int, path: Str, file: Str) -> Bool {
  0 < depth <= place.suites.size
    and enters(place.suites[..depth], path)
    and may_be_one_file(file, place.file)
    and not ran_on_main(paired, place.suites[..depth], place.file)
}

// A setup step prepares the tests in its suite and those inside it, unless they're in another file.
// A suite that's inside it only by a dot is a separate one if it ran on main, where the step
// failed.
spec fn prepares(paired: PairedTests, step: Place, test: Place) -> Bool {
  is_within(test, step.suites, step.file)
    or (dotted_path(step.suites) returns _ and any depth in 1..test.suites.size + 1 {
      is_new_within(paired, test, depth, dotted_path(step.suites), step.file)
    })
}

pub spec fn passed_in(paired: PairedTests, step: Place) -> Bool {
  any test in paired.yours { is_pass(test) and prepares(paired, step, test.place) }
}

spec fn failed_in(paired: PairedTests, step: Place) -> Bool {
  any test in paired.yours { is_failure(test) and prepares(paired, step, test.place) }
}

// It's a setup step that only failed on main, and whose name is its own.
spec fn is_failed_step(main: [Test], at: Size) -> Bool {
  at < main.size
    and is_surely_step(main[at])
    and ever_failed(main, at)
    and not results.ever_passed(main, at)
    and not results.is_replaceable(main, at)
}

// Something that such a step prepares ran in your build. If it's blocked, that has to be a pass.
pub spec fn is_mended(paired: PairedTests, at: Size, is_blocked: Bool) -> Bool {
  is_failed_step(paired.main, at)
    and (passed_in(paired, paired.main[at].place)
      or (failed_in(paired, paired.main[at].place) and not is_blocked))
}
