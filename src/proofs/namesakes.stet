// Why numbering and merging leave the tests as pairing needs them.
part of namesakes

proof fn tests_are_well_numbered(
  tests: [Test],
  numbered: [Report],
  build: [Report],
  other: [Report],
) {
  require numbered.size == build.size
  require every at, report in build { is_numbered(numbered[at], report, build, other) }
  require results.are_merged_from(tests, numbered.flat_map(report => report))
  claim results.is_well_numbered(tests)

  prove every at, report in build { counts_from_one(numbered[at], build, other) } by {
    a_report_counts_from_one(numbered[at], report, build, other)
  }

  prove counts_from_one(numbered.flat_map(report => report), build, other)
  prove counts_from_one(tests, build, other)
}

// Just the shared names have numbers, and each of them has a number 1.
spec fn counts_from_one(tests: [Test], build: [Report], other: [Report]) -> Bool {
  every test in tests {
    (test.number is not none) == is_shared(test, build, other)
      and (test.number else 1) >= 1
      and (test.number is none
        or any first in tests { has_name(first, test.place, test.name) and first.number == 1 })
  }
}

proof fn a_report_counts_from_one(
  numbered: [Test],
  report: [Test],
  build: [Report],
  other: [Report],
) {
  require is_numbered(numbered, report, build, other)
  claim counts_from_one(numbered, build, other)

  prove every listing in report {
    if is_shared(listing, build, other) {
      any first in numbered {
        has_name(first, listing.place, listing.name) and first.number == 1
      }
    }
  } by {
    if report.find_where(namesake => has_name(namesake, listing.place, listing.name)) is some(at) {
      prove report[..at].count(namesake => has_name(namesake, report[at].place, report[at].name))
        == 0
      prove numbered[at].number == 1
    }
  }
}
