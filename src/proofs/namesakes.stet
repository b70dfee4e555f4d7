// What follows from the way that listings are numbered and merged.
part of namesakes

proof fn tests_are_well_numbered(
  tests: [Test],
  numbered: [NumberedReport],
  build: [Report],
  other: [Report],
  followed: Names,
) {
  require merge_into(numbered, tests, build, other, followed)
  claim counts_from_one(tests, build, other, followed)
  claim results.is_well_numbered(tests)

  prove every at, report in build {
    listings_count_from_one(numbered[at], build, other, followed)
  } by {
    a_report_counts_from_one(numbered[at], report, build, other, followed)
  }

  prove listings_count_from_one(numbered.flat_map(report => report), build, other, followed)
}

// Just the shared names have numbers, and each of them has a number 1.
spec fn counts_from_one(tests: [Test], build: [Report], other: [Report], followed: Names) -> Bool {
  every test in tests {
    (test.number is not none) == is_shared(test.place, test.name, build, other, followed)
      and (test.number else 1) >= 1
      and (test.number is none or any first in tests {
        first.place == test.place and first.name == test.name and first.number == 1
      })
  }
}

// The same, before they're merged.
spec fn listings_count_from_one(
  listings: [NumberedListing],
  build: [Report],
  other: [Report],
  followed: Names,
) -> Bool {
  every each in listings {
    (each.number is not none)
        == is_shared(each.listing.place, each.listing.name, build, other, followed)
      and (each.number else 1) >= 1
      and (each.number is none or any first in listings {
        has_name(first.listing, each.listing.place, each.listing.name) and first.number == 1
      })
  }
}

proof fn a_report_counts_from_one(
  numbered: [NumberedListing],
  report: [Listing],
  build: [Report],
  other: [Report],
  followed: Names,
) {
  require is_numbered(numbered, report, build, other, followed)
  claim listings_count_from_one(numbered, build, other, followed)

  prove every listing in report {
    if is_shared(listing.place, listing.name, build, other, followed) {
      any first in numbered {
        has_name(first.listing, listing.place, listing.name) and first.number == 1
      }
    }
  }
}

pub spec fn lists(build: [Report], named: Listing) -> Bool {
  is_listed(build, named.place, named.name)
}

pub spec fn first_number(
  named: Listing,
  build: [Report],
  other: [Report],
  followed: Names,
) -> Int? {
  if is_shared(named.place, named.name, build, other, followed) { 1 } else { none }
}

pub proof fn a_name_has_a_first_test(
  tests: [Test],
  build: [Report],
  other: [Report],
  followed: Names,
  named: Listing,
) {
  require are_tests_of(tests, build, other, followed) and lists(build, named)
  claim any test in tests {
    has_name(named, test.place, test.name)
      and test.number == first_number(named, build, other, followed)
  }

  prove every numbered: List<NumberedReport> {
    if merge_into(numbered, tests, build, other, followed) {
      counts_from_one(tests, build, other, followed)
        and any test in tests { has_name(named, test.place, test.name) }
    }
  } by {
    tests_are_well_numbered(tests, numbered, build, other, followed)
  }
}

// A test has all the attempts of some listing with its name, and none from any other name.
pub proof fn attempts_come_from_listings(
  tests: [Test],
  build: [Report],
  other: [Report],
  followed: Names,
) {
  require are_tests_of(tests, build, other, followed)
  claim every test in tests {
    any report in build {
      any listing in report {
        has_name(listing, test.place, test.name)
          and every attempt in listing.attempts { test.attempts.has(attempt) }
      }
    }
  }

  claim every test in tests {
    every attempt in test.attempts { lists_attempt(build, test.place, test.name, attempt) }
  }

  prove every numbered: List<NumberedReport> {
    if merge_into(numbered, tests, build, other, followed) {
      every test in tests {
        every attempt in test.attempts { lists_attempt(build, test.place, test.name, attempt) }
      }
    }
  } by {
    listings = numbered.flat_map(report => report)
    prove every each in listings {
      every attempt in each.listing.attempts {
        lists_attempt(build, each.listing.place, each.listing.name, attempt)
      }
    }

    prove every test in tests {
      every attempt in test.attempts {
        any each in listings { each.is_for(test) and each.listing.attempts.has(attempt) }
      }
    }
  }
}

pub proof fn a_listing_reaches_a_test(
  tests: [Test],
  build: [Report],
  other: [Report],
  followed: Names,
  listing: Listing,
) {
  require are_tests_of(tests, build, other, followed)
    and any report in build { report.has(listing) }
  claim any test in tests { has_attempts_of(test, listing) }
}

pub spec fn has_attempts_of(test: Test, listing: Listing) -> Bool {
  has_name(listing, test.place, test.name)
    and every attempt in listing.attempts { test.attempts.has(attempt) }
}

pub spec fn lists_attempt(
  build: [Report],
  place: Place,
  name: Str,
  attempt: results.Attempt,
) -> Bool {
  any report in build {
    any listing in report {
      has_name(listing, place, name) and listing.attempts.has(attempt)
    }
  }
}
