// What one build says about its tests, whatever format it came in.
import ./paths

// `kind` is the exception's type. The runner may have left any of these empty.
pub data Failure { kind: Text = "", message: Text = "", trace: Text = "" }

pub type Attempt = passed | failed(Failure) | skipped(reason: Text)

// Where a test is. `suites` starts with the outermost, and `file` is empty if it wasn't reported.
pub data Place { suites: List<Text>, file: Text = "" }

// The path that main's report gave, kept when it's replaced by the path in your checkout. It's in
// doubt if those two may be different files.
pub data MainPath { text: Text, is_in_doubt: Bool }

// One appearance of a test in a report. It has several attempts if the runner put retries inside
// it.
pub data Listing {
  place: Place,
  name: Text,
  attempts: List<Attempt>,
  has_added_parameter: Bool = false,  // Its name ends in a parameter that was reported separately.
  main_path: MainPath? = none,
}

pub fn Listing.has_passed(self) -> Bool { @attempts.any(attempt => attempt is :passed) }

pub fn Listing.has_failed(self) -> Bool { @attempts.any(attempt => attempt is :failed(_)) }

// What one report file lists, in order. It may list a name several times.
pub type Report = List<Listing>

// If a listing's name is shared, `number` says which of the namesakes it's for, from 1.
pub data NumberedListing { listing: Listing, number: Int? = none }

// All of a build's listings that have one place, name and number, merged into one.
pub data Test {
  place: Place,
  name: Text,
  attempts: List<Attempt>,
  number: Int? = none,
  has_added_parameter: Bool = false,
  main_path: MainPath? = none,
}

// The name of the test that stands for a failure that a report counts, but doesn't list.
pub const unlisted_failure_name = "(unlisted failure)"

// What a test's attempts add up to. It's absent from a build that doesn't list it.
pub type Status = passed | failed | flaky | skipped | absent

pub fn Test.has_passed(self) -> Bool { @attempts.any(attempt => attempt is :passed) }

pub fn Test.has_failed(self) -> Bool { @attempts.any(attempt => attempt is :failed(_)) }

pub fn Test.status(self) -> Status { status_of(@has_passed(), @has_failed()) }

table status_of(has_passed: Bool, has_failed: Bool) -> Status {
  true  | true  => :flaky
  true  | false => :passed
  false | true  => :failed
  false | false => :skipped
}

// Claims use these. They go by the attempts themselves, and share nothing with the code above.
pub spec fn ever_passed(tests: [Test], position: Size?) -> Bool {
  position is some(at)
    and at < tests.size
    and any attempt in tests[at].attempts { attempt is :passed }
}

pub spec fn ever_failed(tests: [Test], position: Size?) -> Bool {
  position is some(at)
    and at < tests.size
    and any attempt in tests[at].attempts { attempt is :failed(_) }
}

pub fn Test.is_later_namesake(self) -> Bool { @number is some(number) and number > 1 }

// Spaces at a name's ends tell it from other names, but they aren't printed.
pub fn Test.printed_name(self) -> Str { @name.trim() }

pub fn Test.numbered_name(self) -> Text {
  name = @printed_name()
  if @number is some(number) and number > 1 { "{name} #{number}" } else { name }
}

pub fn Test.full_name(self) -> Text { (@place.suites + [@numbered_name()]).join(" > ") }

// Within one build, a place, a name and a number say which test something is.
pub spec fn is_one_test(a: Test, b: Test) -> Bool {
  a.place == b.place and a.name == b.name and a.number == b.number
}

pub spec fn are_distinct(tests: [Test]) -> Bool {
  every i, a in tests {
    every j, b in tests { i == j or not is_one_test(a, b) }
  }
}

// Each test is listed once, and each name has exactly one test that isn't a later namesake.
pub spec fn is_well_numbered(tests: [Test]) -> Bool {
  are_distinct(tests)
    and (every a in tests {
      every b in tests {
        if a.place == b.place
            and a.name == b.name
            and not a.is_later_namesake()
            and not b.is_later_namesake() {
          a.number == b.number
        }
      }
    })
    and every test in tests {
      if test.is_later_namesake() {
        any first in tests {
          first.place == test.place and first.name == test.name and first.number == 1
        }
      }
    }
}

pub spec fn NumberedListing.is_for(self, test: Test) -> Bool {
  @listing.place == test.place and @listing.name == test.name and @number == test.number
}

spec fn attempts_at(test: Test, listings: [NumberedListing]) -> [Attempt] {
  listings.flat_map(each => if each.is_for(test) { each.listing.attempts } else { [] })
}

spec fn all_add_parameters(test: Test, listings: [NumberedListing]) -> Bool {
  every each in listings { each.listing.has_added_parameter or not each.is_for(test) }
}

// Each listing counts toward exactly one test, and each test has just its listings' attempts, in
// order.
pub spec fn are_merged_from(tests: [Test], listings: [NumberedListing]) -> Bool {
  are_distinct(tests)
    and (every each in listings {
      any test in tests { each.is_for(test) }
    })
    and (every test in tests {
      any each in listings {
        each.is_for(test) and each.listing.main_path == test.main_path
      }
    })
    and (every test in tests { test.attempts == attempts_at(test, listings) })
    and (every test in tests {
      test.has_added_parameter == all_add_parameters(test, listings)
    })
}

// Makes one test of all the listings that have the same place, name and number, since those are
// retries.
pub fn merge_retries(take listings: List<NumberedListing>) -> List<Test> {
  claim are_merged_from(result, old listings)

  var tests = List<Test>(), positions = Map<(Place, Text, Int?), Size>()
  tests.reserve(listings.size)
  positions.reserve(listings.size)
  for done, numbered in take listings {
    invariant every at, test in tests { positions.get((test.place, test.name, test.number)) == at }
    invariant every key, at in positions {
      at < tests.size and key == (tests[at].place, tests[at].name, tests[at].number)
    }

    invariant every earlier in (old listings)[..done] {
      positions.has((earlier.listing.place, earlier.listing.name, earlier.number))
    }

    invariant every test in tests {
      any earlier in (old listings) {
        earlier.is_for(test) and earlier.listing.main_path == test.main_path
      }
    }

    invariant every test in tests { test.attempts == attempts_at(test, (old listings)[..done]) }
    invariant every test in tests {
      test.has_added_parameter == all_add_parameters(test, (old listings)[..done])
    }

    NumberedListing { listing, number } = take numbered
    Listing { place, name, attempts, has_added_parameter, main_path } = take listing
    position = positions.get_or_insert((place, name, number), tests.size)
    if position == tests.size {
      tests.push(Test { place, name, attempts, number, has_added_parameter, main_path })
    } else {
      tests[position].attempts += attempts
      if not has_added_parameter { tests[position].has_added_parameter = false }
    }
  }

  tests
}

// Returns whether two builds list a test in the same place under the same name, so that it
// wasn't moved or renamed.
pub fn Test.is_same_as(self, other: Test) -> Bool { @name == other.name and @place == other.place }

// Namesakes and numbered cases are known by their order, which shifts when one is removed. A file
// that was removed may be taken for another with its last name.
pub fn Test.may_be_replaced(self) -> Bool {
  @number is not none or @may_give_only_position() or @main_path?.is_in_doubt == true
}

// Another test may have taken over its name, as a namesake, at its position or in another file.
pub spec fn is_replaceable(tests: [Test], position: Size?) -> Bool {
  position is some(at)
    and at < tests.size
    and (tests[at].number is not none
      or is_named_by_position(tests[at])
      or tests[at].main_path?.is_in_doubt == true)
}

// A name such as add(int)[2] or Divides/0 goes to another case when an earlier one is deleted.
fn Test.may_give_only_position(self) -> Bool {
  claim result == is_named_by_position(self)

  if @has_added_parameter { return false }
  name = @printed_name()
  parts = if name.strip_suffix("]") is some(start) {
    start.cut_last('[')
  } else {
    name.cut_last('/')
  }

  parts.1 is some(ending) and not ending.is_empty() and ending.bytes.all(byte => byte.is_digit())
}

// Its name, as the runner gave it, ends in digits alone in square brackets or after a slash.
pub spec fn is_named_by_position(test: Test) -> Bool {
  name = test.name.trim().bytes
  not test.has_added_parameter and any at, mark in name {
    (mark == '/' and are_digits(name, at + 1, name.size))
      or (mark == '[' and name.last() == ']' and are_digits(name, at + 1, name.size - 1))
  }
}

spec fn are_digits(text: [u8], start: Int, end: Int) -> Bool {
  0 <= start < end <= text.size and every at in start..end { text[at] is '0'..='9' }
}

pub fn Place.may_share_file(self, other: Place) -> Bool {
  @file.is_empty() or other.file.is_empty() or @file == other.file
}

pub fn Place.without_checkout(self) -> Place { Place { ..self, file: paths.portable_path(@file) } }
