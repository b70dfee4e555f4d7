// Tells tests that have the same name from retries of one test, by the rule that a test that has
// passed isn't retried. A name is shared if any report lists it again after a pass.
import ./results { Place, Report, Test }

// Returns main's tests and yours. It takes both builds, since a name that's shared in either one is
// shared in both.
pub fn tests_of(take main: List<Report>, take yours: List<Report>) -> (List<Test>, List<Test>) {
  shared = [SharedNames(main), SharedNames(yours)]
  (results.merge_retries(numbered(main, shared)), results.merge_retries(numbered(yours, shared)))
}

// The names that one build lists again after a pass. `files` has the files of all of its tests.
data SharedNames {
  exact: Set<(Place, Text)> = Set(),
  without_checkout: Set<(Place, Text)> = Set(),
  files: Set<Text> = Set(),
}

fn SharedNames.new(reports: [Report]) -> SharedNames {
  var shared = SharedNames {}
  for report in reports {
    var passed = Set<([Text], Str, Str)>()  // It holds nearly every name, so it borrows them.
    for listing in report {
      shared.files.add(listing.place.file)
      name = (listing.place.suites[..], listing.place.file[..], listing.name[..])
      if passed.has(name) {
        shared.exact.add((listing.place, listing.name))
        shared.without_checkout.add((listing.place.without_checkout(), listing.name))
      } else if listing.has_passed() {
        passed.add(name)
      }
    }
  }

  shared
}

// A path that this build doesn't have may be one of its files in another checkout.
fn SharedNames.has(self, listing: Test) -> Bool {
  if @exact.is_empty() { return false }
  if @files.has(listing.place.file) { return @exact.has((listing.place, listing.name)) }
  @without_checkout.has((listing.place.without_checkout(), listing.name))
}

// Returns every listing, with those of each shared name numbered from 1 in each report.
fn numbered(take reports: List<Report>, shared: [SharedNames]) -> List<Test> {
  var listings = List<Test>()
  for edit report in reports {
    var counts = Map<(Place, Text), Int>()
    for edit listing in report {
      if not shared.any(names => names.has(listing)) { continue }
      edit count = counts.get_or_insert((listing.place, listing.name), 0)
      count += 1
      listing.number = count
    }
  }

  for report in take reports { listings.append(report) }
  listings
}
