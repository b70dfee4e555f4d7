// What follows from the way that listings are numbered and merged.
part of namesakes

proof fn tests_are_well_numbered(
  tests: [Test],
  numbered: [Report],
  build: [Report],
  other: [Report],
  followed: Names,
) {
  require merge_into(numbered, tests, build, other, followed)
  claim counts_from_one(tests, build, other, followed)
  claim results.is_well_numbered(tests)

  prove every at, report in build { counts_from_one(numbered[at], build, other, followed) } by {
    a_report_counts_from_one(numbered[at], report, build, other, followed)
  }

  prove counts_from_one(numbered.flat_map(report => report), build, other, followed)
}

// Just the shared names have numbers, and each of them has a number 1.
spec fn counts_from_one(tests: [Test], build: [Report], other: [Report], followed: Names) -> Bool {
  every test in tests {
    (test.number is not none) == is_shared(test, build, other, followed)
      and (test.number else 1) >= 1
      and (test.number is none
        or any first in tests { has_name(first, test.place, test.name) and first.number == 1 })
  }
}

proof fn a_report_counts_from_one(
  numbered: [Test],
  report: [Test],
  build: [Report],
  other: [Report],
  followed: Names,
) {
  require is_numbered(numbered, report, build, other, followed)
  claim counts_from_one(numbered, build, other, followed)

  prove every listing in report {
    if is_shared(listing, build, other, followed) {
      any first in numbered {
        has_name(first, listing.place, listing.name) and first.number == 1
      }
    }
  }
}

pub spec fn lists(build: [Report], named: Test) -> Bool {
  is_listed(build, named.place, named.name)
}

pub spec fn first_number(named: Test, build: [Report], other: [Report], followed: Names) -> Int? {
  if is_shared(named, build, other, followed) { 1 } else { none }
}

pub proof fn a_name_has_a_first_test(
  tests: [Test],
  build: [Report],
  other: [Report],
  followed: Names,
  named: Test,
) {
  require are_tests_of(tests, build, other, followed) and lists(build, named)
  claim any test in tests {
    has_name(test, named.place, named.name)
      and test.number == first_number(named, build, other, followed)
  }

  prove every numbered: List<Report> {
    if merge_into(numbered, tests, build, other, followed) {
      counts_from_one(tests, build, other, followed)
        and any test in tests { has_name(test, named.place, named.name) }
    }
  } by {
    tests_are_well_numbered(tests, numbered, build, other, followed)
  }
}

// A test has all the attempts of some listing with its name, and none from any other name.
pub proof fn attempts_come_from_listings(
  tests: [Test],
  build: [Report],
  other: [Report],
  followed: Names,
) {
  require are_tests_of(tests, build, other, followed)
  claim every test in tests {
    any report in build {
      any listing in report {
        has_name(listing, test.place, test.name)
          and every attempt in listing.attempts { test.attempts.has(attempt) }
      }
    }
  }

  claim every test in tests {
    every attempt in test.attempts { lists_attempt(build, test, attempt) }
  }

  prove every numbered: List<Report> {
    if merge_into(numbered, tests, build, other, followed) {
      every test in tests {
        every attempt in test.attempts { lists_attempt(build, test, attempt) }
      }
    }
  } by {
    runs = numbered.flat_map(report => report)
    prove every run in runs {
      every attempt in run.attempts { lists_attempt(build, run, attempt) }
    }

    prove every test in tests {
      every attempt in test.attempts {
        any run in runs { results.is_one_test(run, test) and run.attempts.has(attempt) }
      }
    }
  }
}

pub proof fn a_listing_reaches_a_test(
  tests: [Test],
  build: [Report],
  other: [Report],
  followed: Names,
  listing: Test,
) {
  require are_tests_of(tests, build, other, followed)
    and any report in build { report.has(listing) }
  claim any test in tests { has_attempts_of(test, listing) }
}

pub spec fn has_attempts_of(test: Test, listing: Test) -> Bool {
  has_name(test, listing.place, listing.name)
    and every attempt in listing.attempts { test.attempts.has(attempt) }
}

pub spec fn lists_attempt(build: [Report], named: Test, attempt: results.Attempt) -> Bool {
  any report in build {
    any listing in report {
      has_name(listing, named.place, named.name) and listing.attempts.has(attempt)
    }
  }
}
