// Tells tests that have the same name from retries of one test, by the rule that a test that has
// passed isn't retried. A name is shared if any report lists it again after a pass.
part proofs/namesakes

import ./pairing
import ./paths { compared_part }
import ./results { Listing, NumberedListing, Place, Report, Test }

pub type Names = Set<(Place, Text)>

type NumberedReport = List<NumberedListing>

// Returns main's tests and yours. It takes both builds, since a name that's shared in either one is
// shared in both, even if it has changed between them.
pub fn tests_of(take main: List<Report>, take yours: List<Report>) -> (List<Test>, List<Test>) {
  // Each listing is numbered by the rule, and reaches exactly one test with all of its attempts.
  claim follow_shared_names.calls.size == 1
  claim every follow_shared_names(_, _, _) returned followed {
    are_tests_of(result.0, old main, old yours, followed)
      and are_tests_of(result.1, old yours, old main, followed)
  }

  claim results.is_well_numbered(result.0) and results.is_well_numbered(result.1)

  shared = (SharedNames(main), SharedNames(yours))
  followed = follow_shared_names(main, yours, shared)
  (
    tests_of_build(main, shared.0, shared.1, followed),
    tests_of_build(yours, shared.1, shared.0, followed),
  )
}

// Returns the names that are only shared because they're paired with one that is. Pairing goes by
// places and names alone, so the numbered tests will later be paired just as their names are here.
fn follow_shared_names(
  main: [Report],
  yours: [Report],
  shared: (SharedNames, SharedNames),
) -> Names {
  // A name that both builds list isn't affected.
  claim every key in result {
    not is_listed(main, key.0, key.1) or not is_listed(yours, key.0, key.1)
  }

  var followed = Names()

  // Pairing is slow, and only matters here if it could tell two listings apart.
  if shared.0.exact.is_empty() and shared.1.exact.is_empty() { return followed }
  if not repeats_own_name(main, yours, shared) and not repeats_own_name(yours, main, shared) {
    return followed
  }

  main_names = names_in(main)
  your_names = names_in(yours)
  for at, partner in pairing.pair_tests(main_names, your_names).to_yours {
    before = main_names[at]
    now = your_names[partner else continue]
    match (either_has(shared, before.place, before.name), either_has(shared, now.place, now.name)) {
      (true, false) => followed.add((now.place, now.name))
      (false, true) => followed.add((before.place, before.name))
      else => {}
    }
  }

  followed
}

fn either_has(shared: (SharedNames, SharedNames), place: Place, name: Text) -> Bool {
  shared.0.has(place, name) or shared.1.has(place, name)
}

// Returns whether any one report repeats a name that isn't shared, and that the other build lacks.
fn repeats_own_name(build: [Report], other: [Report], shared: (SharedNames, SharedNames)) -> Bool {
  var repeated = Set<([Text], Str, Str)>()
  for report in build {
    var seen = Set<([Text], Str, Str)>()
    for listing in report {
      name = borrowed_name(listing)
      if not seen.has(name) {
        seen.add(name)
      } else if not either_has(shared, listing.place, listing.name) {
        repeated.add(name)
      }
    }
  }

  for report in other {
    for listing in report { _ = repeated.swap_remove(borrowed_name(listing)) }
  }

  not repeated.is_empty()
}

fn borrowed_name(listing: Listing) -> ([Text], Str, Str) {
  (listing.place.suites[..], listing.place.file[..], listing.name[..])
}

// Returns a test with no attempts for each name, in the order that they're first listed.
fn names_in(build: [Report]) -> List<Test> {
  claim results.is_well_numbered(result) and every test in result { test.number is none }
  claim every report in build {
    every listing in report {
      any test in result { test.place == listing.place and test.name == listing.name }
    }
  }

  results.merge_retries(build.flat_map(report => {
    report.map(listing => NumberedListing {
      listing: Listing { place: listing.place, name: listing.name, attempts: [] },
    })
  }))
}

// The tests are what the build's listings merge into, once they're numbered.
pub spec fn are_tests_of(tests: [Test], build: [Report], other: [Report], followed: Names) -> Bool {
  any numbered: List<NumberedReport> { merge_into(numbered, tests, build, other, followed) }
}

spec fn merge_into(
  numbered: [NumberedReport],
  tests: [Test],
  build: [Report],
  other: [Report],
  followed: Names,
) -> Bool {
  numbered.size == build.size
    and (every at, report in build { is_numbered(numbered[at], report, build, other, followed) })
    and results.are_merged_from(tests, numbered.flat_map(report => report))
}

// The listings of each shared name are numbered from 1, and nothing else about the report changes.
spec fn is_numbered(
  numbered: [NumberedListing],
  report: [Listing],
  build: [Report],
  other: [Report],
  followed: Names,
) -> Bool {
  numbered.size == report.size and every at, listing in report {
    identical(numbered[at].listing, listing)
      and numbered[at].number == number_of(listing, report[..at], build, other, followed)
  }
}

spec fn number_of(
  listing: Listing,
  earlier: [Listing],
  build: [Report],
  other: [Report],
  followed: Names,
) -> Int? {
  if not is_shared(listing.place, listing.name, build, other, followed) { return none }
  earlier.count(namesake => has_name(namesake, listing.place, listing.name)) + 1
}

spec fn is_shared(
  place: Place,
  name: Str,
  build: [Report],
  other: [Report],
  followed: Names,
) -> Bool {
  is_shared_by(build, place, name)
    or is_shared_by(other, place, name)
    or followed.has((place, name))
}

spec fn has_name(listing: Listing, place: Place, name: Str) -> Bool {
  listing.place == place and listing.name == name
}

spec fn follows_a_pass(report: [Listing], at: Int) -> Bool {
  0 <= at < report.size and any earlier in 0..at {
    has_name(report[earlier], report[at].place, report[at].name)
      and any attempt in report[earlier].attempts { attempt is :passed }
  }
}

spec fn is_listed(build: [Report], place: Place, name: Str) -> Bool {
  any report in build {
    any listing in report { has_name(listing, place, name) }
  }
}

spec fn has_file(build: [Report], file: Str) -> Bool {
  any report in build {
    any listing in report { listing.place.file == file }
  }
}

spec fn relists(build: [Report], place: Place, name: Str) -> Bool {
  any report in build {
    any at, listing in report {
      follows_a_pass(report, at) and has_name(listing, place, name)
    }
  }
}

spec fn has_portable_name(listing: Listing, suites: [Text], file: [u8], name: Str) -> Bool {
  listing.place.suites == suites
    and compared_part(listing.place.file) == file
    and listing.name == name
}

spec fn relists_in_any_checkout(build: [Report], suites: [Text], file: [u8], name: Str) -> Bool {
  any report in build {
    any at, listing in report {
      follows_a_pass(report, at) and has_portable_name(listing, suites, file, name)
    }
  }
}

spec fn is_shared_by(build: [Report], place: Place, name: Str) -> Bool {
  if has_file(build, place.file) { return relists(build, place, name) }
  relists_in_any_checkout(build, place.suites, compared_part(place.file), name)
}

// The names that one build lists again after a pass. `files` has the files of all of its tests.
type SharedNames {
  exact: Set<(Place, Text)> = Set(),
  without_checkout: Set<(Place, Text)> = Set(),
  files: Set<Text> = Set(),
  build: ProofOnly<List<Report>> = proof_only([]),
}
  claim every key: (Place, Text) { @exact.has(key) == relists(@build, key.0, key.1) }
  claim every key: (Place, Text) {
    @without_checkout.has(key) == relists_in_any_checkout(@build, key.0.suites, key.0.file, key.1)
  }
  claim every file: Text { @files.has(file) == has_file(@build, file) }

fn SharedNames.new(build: [Report]) -> SharedNames {
  claim identical(result.build, build)

  var shared = SharedNames {}
  for report in build { shared.add(report) }

  shared
}

fn SharedNames.add(edit self, report: Report) {
  claim identical(@build, old @build + [report])

  for done, listing in report {
    invariant every file: Text {
      @files.has(file)
        == ((old @files).has(file) or any at in 0..done { report[at].place.file == file })
    }

    @files.add(listing.place.file)
  }

  repeats = listings_after_a_pass(report)
  for done, position in repeats {
    invariant every key: (Place, Text) {
      @exact.has(key)
        == ((old @exact).has(key)
          or any at in 0..done { has_name(report[repeats[at]], key.0, key.1) })
    }

    invariant every key: (Place, Text) {
      @without_checkout.has(key)
        == ((old @without_checkout).has(key) or any at in 0..done {
          has_portable_name(report[repeats[at]], key.0.suites, key.0.file, key.1)
        })
    }

    listing = report[position]
    @exact.add((listing.place, listing.name))
    @without_checkout.add((listing.place.without_checkout(), listing.name))
  }

  @build = proof_only(@build + [report])
}

// Returns the position of each listing whose name has already passed in this report.
fn listings_after_a_pass(report: [Listing]) -> List<Size> {
  claim every at in result { follows_a_pass(report, at) }
  claim every at in 0..report.size {
    if follows_a_pass(report, at) { result.has(at) }
  }

  var found = List<Size>()
  var passed = Set<([Text], Str, Str)>()  // It holds nearly every name, so it borrows them.
  for at, listing in report {
    invariant every other in report {
      passed.has((other.place.suites[..], other.place.file[..], other.name[..]))
        == any earlier in 0..at {
          has_name(report[earlier], other.place, other.name)
            and any attempt in report[earlier].attempts { attempt is :passed }
        }
    }

    name = borrowed_name(listing)
    if passed.has(name) { found.push(at) } else if listing.has_passed() { passed.add(name) }
  }

  found
}

// A path that this build doesn't have may be one of its files in another checkout.
fn SharedNames.has(self, place: Place, name: Text) -> Bool {
  claim result == is_shared_by(@build, place, name)

  if @exact.is_empty() { return false }
  if @files.has(place.file) { return @exact.has((place, name)) }
  @without_checkout.has((place.without_checkout(), name))
}

fn tests_of_build(
  take build: List<Report>,
  own: SharedNames,
  other: SharedNames,
  followed: Names,
) -> List<Test> {
  proved require identical(own.build, build)
  claim are_tests_of(result, old build, other.build, followed)
  claim results.is_well_numbered(result)

  var reports = List<NumberedReport>()
  for report in take build { reports.push(number_namesakes(report, own, other, followed)) }

  spec numbered = reports
  var listings = List<NumberedListing>()
  for done, report in take reports {
    invariant identical(listings, numbered[..done].flat_map(each => each))

    listings.append(report)
  }

  tests = results.merge_retries(listings)
  proof tests_are_well_numbered(tests, numbered, own.build, other.build, followed)
  tests
}

fn number_namesakes(
  take report: Report,
  own: SharedNames,
  other: SharedNames,
  followed: Names,
) -> NumberedReport {
  claim is_numbered(result, old report, own.build, other.build, followed)

  var counts = Map<(Place, Text), Int>(), numbered = NumberedReport()
  numbered.reserve(report.size)
  for done, listing in take report {
    invariant every key: (Place, Text) {
      if is_shared_by(own.build, key.0, key.1)
          or is_shared_by(other.build, key.0, key.1)
          or followed.has(key) {
        (counts.get(key) else 0)
          == (old report)[..done].count(namesake => has_name(namesake, key.0, key.1))
      }
    }

    var number: Int? = none
    is_followed = not followed.is_empty() and followed.has((listing.place, listing.name))
    if is_followed
        or own.has(listing.place, listing.name)
        or other.has(listing.place, listing.name) {
      edit count = counts.get_or_insert((listing.place, listing.name), 0)
      count += 1
      number = count
    }

    numbered.push(NumberedListing { listing, number })
  }

  numbered
}
