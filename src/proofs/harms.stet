// What must never happen to a developer, from the reports to the verdict. It says nothing of how
// tests are numbered, merged or paired, so a fault in one of those rules would break it.
part of main

// If a name only passed on main, and your build lists it but never passes it, all isn't well. If it
// failed each time, your build has a new failure.
pub proof fn a_break_is_never_missed(
  compared: Comparison,
  main: [Report],
  yours: [Report],
  followed: namesakes.Names,
  broken: Listing,
) {
  require namesakes.are_tests_of(compared.main, main, yours, followed)
  require namesakes.are_tests_of(compared.yours, yours, main, followed)
  require namesakes.lists(main, broken) and only_passes(main, broken)
  require namesakes.lists(yours, broken) and never_passes(yours, broken)
  claim if compared.verdict() returns verdict {
    verdict != :all_well and (verdict == :broken or not always_fails(yours, broken))
  }

  // The first test with that name is in both builds, and one entry has them both.
  namesakes.a_name_has_a_first_test(compared.main, main, yours, followed, broken)
  namesakes.a_name_has_a_first_test(compared.yours, yours, main, followed, broken)
  namesakes.attempts_come_from_listings(compared.main, main, yours, followed)
  namesakes.attempts_come_from_listings(compared.yours, yours, main, followed)
  number = namesakes.first_number(broken, main, yours, followed)
  if compared.main.find_where(test => is_named(test, broken) and test.number == number)
        is some(before)
      and compared.yours.find_where(test => is_named(test, broken) and test.number == number)
        is some(now) {
    prove passed(compared.main[before].attempts) and not failed(compared.main[before].attempts)
    prove not passed(compared.yours[now].attempts)
    prove if always_fails(yours, broken) { failed(compared.yours[now].attempts) }
    prove any entry in compared.entries { entry.main == before }
  }
}

// If nothing failed on main, and your build lists a failure, there's a new failure unless that
// test is flaky. A failure that's only counted is listed by then.
pub proof fn a_failure_is_never_missed(
  compared: Comparison,
  main: [Report],
  yours: [Report],
  followed: namesakes.Names,
  broken: Listing,
) {
  require namesakes.are_tests_of(compared.main, main, yours, followed)
  require namesakes.are_tests_of(compared.yours, yours, main, followed)
  require every report in main {
    every listing in report { not failed(listing.attempts) }
  }

  require failed(broken.attempts) and any report in yours { report.has(broken) }
  claim if compared.verdict() returns verdict {
    verdict == :broken or any test in compared.yours {
      is_named(test, broken) and failed(test.attempts) and passed(test.attempts)
    }
  }

  namesakes.attempts_come_from_listings(compared.main, main, yours, followed)
  namesakes.a_listing_reaches_a_test(compared.yours, yours, main, followed, broken)
  prove every test in compared.main { not failed(test.attempts) }
  if compared.yours.find_where(test => is_named(test, broken) and failed(test.attempts))
      is some(now) {
    compared.lists_your_test(now)
  }
}

// A test with a title of its own that you break is a new failure, wherever you move it.
pub proof fn a_move_never_hides_a_break(compared: Comparison, before: Size, now: Size) {
  require pairing.share_own_title(compared.main, compared.yours, before, now)
  require passed(compared.main[before].attempts) and not failed(compared.main[before].attempts)
  require failed(compared.yours[now].attempts) and not passed(compared.yours[now].attempts)
  claim any entry in compared.entries { entry.yours == now and entry.category == :new_failure }
  claim if compared.verdict() returns verdict { verdict == :broken }

  compared.lists_your_test(now)
}

// However a test is named or paired, it isn't fixed if nothing ran in your build. Nor is any test
// but a setup step, unless your build has it and it passed.
pub proof fn removing_or_skipping_fixes_nothing(compared: Comparison, entry: comparison.Entry) {
  require compared.entries.has(entry) and entry.category == :fixed
  claim any test in compared.yours { passed(test.attempts) or failed(test.attempts) }
  claim results.ever_passed(compared.yours, entry.yours)
    or (entry.yours is none
      and entry.main is some(at)
      and setup_steps.is_surely_step(compared.main[at]))
}

// If all of your tests pass, and you lack only the setup steps that held some of them up on main,
// all is well.
pub proof fn mending_a_step_holds_nothing_up(compared: Comparison) {
  require every test in compared.yours { passed(test.attempts) }
  require every before in compared.main {
    is_surely_mended(before, compared.paired_tests())
      or any now in compared.yours { results.is_one_test(before, now) }
  }

  claim if compared.verdict() returns verdict { verdict == :all_well }
}

spec fn is_surely_mended(step: Test, paired: setup_steps.PairedTests) -> Bool {
  setup_steps.is_surely_step(step)
    and failed(step.attempts)
    and not passed(step.attempts)
    and setup_steps.passed_in(paired, step.place)
    and step.number is none
    and step.main_path?.is_in_doubt != true
    and not results.is_named_by_position(step)
}

spec fn only_passes(build: [Report], named: Listing) -> Bool {
  every report in build {
    every listing in report {
      not has_same_name(listing, named)
        or (passed(listing.attempts) and not failed(listing.attempts))
    }
  }
}

spec fn never_passes(build: [Report], named: Listing) -> Bool {
  every report in build {
    every listing in report {
      not has_same_name(listing, named) or not passed(listing.attempts)
    }
  }
}

spec fn always_fails(build: [Report], named: Listing) -> Bool {
  every report in build {
    every listing in report {
      not has_same_name(listing, named) or failed(listing.attempts)
    }
  }
}

spec fn has_same_name(a: Listing, b: Listing) -> Bool { a.place == b.place and a.name == b.name }

spec fn is_named(test: Test, named: Listing) -> Bool {
  test.place == named.place and test.name == named.name
}

spec fn passed(attempts: [Attempt]) -> Bool {
  any attempt in attempts { attempt is :passed }
}

spec fn failed(attempts: [Attempt]) -> Bool {
  any attempt in attempts { attempt is :failed(_) }
}
