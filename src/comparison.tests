import ./checkouts
import ./namesakes
import ./results { MainPath, Report }
import ./samples { failed, listed, namesake, sample }

fn build_with(status: Status) -> List<Test> {
  match status {
    :passed => [sample("s > a")]
    :failed => [sample("s > a", [failed()])]
    :flaky => [sample("s > a", [failed(), :passed])]
    :skipped => [sample("s > a", [:skipped("")])]
    :absent => []
  }
}

fn categories(main: Status, yours: Status) -> List<Category> {
  compare(build_with(main), build_with(yours)).entries.map(entry => entry.category)
}

test categories {
  :passed, :passed   => [:still_passing]
  :passed, :failed   => [:new_failure]
  :passed, :skipped  => [:newly_skipped]
  :passed, :absent   => [:disappeared]
  :failed, :passed   => [:fixed]
  :failed, :failed   => [:still_failing]
  :failed, :skipped  => [:newly_skipped]
  :failed, :absent   => [:disappeared]
  :skipped, :passed  => [:newly_passing]
  :skipped, :failed  => [:new_failure]
  :skipped, :skipped => [:still_skipped]
  :skipped, :absent  => [:disappeared]
  :absent, :passed   => [:newly_passing]
  :absent, :failed   => [:new_failure]
  :absent, :skipped  => [:newly_skipped]
  :absent, :absent   => []
}

test "a test that's flaky in either build is flaky, whatever it did in the other" {
  other = each(Status.all)
  expect categories(:flaky, other) == [:flaky]
  expect categories(other, :flaky) == [:flaky]
}

fn verdict(main: Status, yours: Status) -> Verdict {
  compare(build_with(main), build_with(yours)).verdict()
}

test verdict {
  :passed, :failed   => :broken
  :absent, :failed   => :broken
  :passed, :absent   => :needs_a_look
  :failed, :skipped  => :needs_a_look
  :passed, :skipped  => :needs_a_look
  :flaky, :skipped   => :needs_a_look
  :failed, :absent   => :needs_a_look
  :skipped, :absent  => :needs_a_look
  :flaky, :failed    => :needs_a_look
  :flaky, :absent    => :needs_a_look
  :passed, :flaky    => :all_well
  :failed, :failed   => :all_well
  :failed, :passed   => :all_well
  :absent, :skipped  => :all_well
  :skipped, :skipped => :all_well
}

fn category(main: Test, yours: Test) -> Category {
  [entry] = compare([main], [yours]).entries else panic("the tests weren't paired")
  entry.category
}

test "replacing a failing case with one that passes isn't a fix" {
  expect category(sample("divides[0]", [failed()]), sample("divides[1]")) == :passing_after_change
}

test "a namesake is judged like a test that kept its name, but is never fixed" {
  main = namesake("a", 1, [failed("disk full")])
  expect category(main, namesake("a", 1, [failed("no table")])) == :failing_differently
  expect category(main, namesake("a", 1)) == :passing_after_change
}

test "an old failure doesn't hide a different one" {
  main = sample("f[1]", [failed("row 1 is locked")])
  expect category(main, sample("f[1]", [failed("row 2 is locked")])) == :still_failing
  expect category(main, sample("f[2]", [failed("row 2 is locked")])) == :still_failing
  expect category(main, sample("f[1]", [failed("no table")])) == :failing_differently
  expect category(main, sample("f[2]", [failed("no table")])) == :new_failure
  expect compare([main], [sample("f[1]", [failed("no table")])]).verdict() == :needs_a_look
}

test "a test that was moved or renamed is compared with what it was" {
  expect category(sample("a > pays by card"), sample("b > pays by card", [failed()]))
    == :new_failure
  expect category(sample("pays by card"), sample("pays by credit card")) == :still_passing
  expect category(sample("a > pays", [failed()]), sample("b > pays", [failed()])) == :still_failing
  expect category(sample("a > pays", [failed()]), sample("b > pays")) == :passing_after_change
}

test "tests that stopped running under a failed setup step are blocked, and the rest aren't" {
  main = [
    sample("db > skipped now", [failed()]),
    sample("db > always skipped", [:skipped("")]),
    sample("db > left out"),
    sample("ui > removed"),
  ]
  yours = [
    sample("db > beforeAll", [failed()]),
    sample("db > skipped now", [:skipped("")]),
    sample("db > always skipped", [:skipped("")]),
  ]
  entries = compare(main, yours).entries
  expect entries.map(entry => entry.category)
    == [:new_failure, :blocked, :still_skipped, :blocked, :disappeared]
  expect entries.map(entry => entry.blocker) == [none, 0, none, 0, none]
}

test "a test that main skipped isn't blocked, even if your build leaves it out" {
  entries =
    compare([sample("db > unused", [:skipped("")])], [sample("db > beforeAll", [failed()])]).entries
  expect entries.map(entry => entry.category) == [:new_failure, :disappeared]
}

// A failing test passes in `your_file`, and both builds have a bystander in `other_file`.
fn category_across(main_file: Str, your_file: Str, other_file: Str) -> Category {
  other = listed("rounds", file: other_file)
  var main: List<Report> = [[listed("works", [failed()], main_file), other]]
  yours: Report = [listed("works", file: your_file), other]
  checkouts.adopt_paths(edit main, [yours])
  tests = namesakes.tests_of(main, [yours])
  compare(tests.0, tests.1).entries[0].category
}

test category_across {
  "/ci/cart/a.js", "/ci/cart/a.js", "/ci/tax/a.js" => :fixed
  "/ci/cart/a.js", `C:\me\cart\a.js`, "b.js"       => :fixed
  "/ci/cart/a.js", "/ci/tax/a.js", "/ci/tax/a.js"  => :passing_after_change
  "/ci/cart/a.js", "/ci/tax/a.js", "/ci/cart/a.js" => :passing_after_change
  "/ci/cart/a.js", "/ci/tax/a.js", "/ci/b.js"      => :passing_after_change
  "/ci/cart/a.js", "a.js", "/ci/b.js"              => :passing_after_change
  "cart/a.js", "tax/a.js", "b.js"                  => :passing_after_change
  "a.js", "", "b.js"                               => :passing_after_change
}

fn is_fixed_when_mended(name: Str) -> Bool {
  category(sample(name, [failed()]), sample(name)) == :fixed
}

test is_fixed_when_mended {
  "add(int)[12]" => false
  "add[2] "      => false
  "Divides/0"    => false
  "Divides/0[5]" => false
  "add[]"        => true
  "add[-1]"      => true
  "add[1, 2]"    => true
  "[2] apple"    => true
  "add(2)"       => true
  "add/"         => true
  "add/v2"       => true
  "add/2]"       => true
  "12"           => true
}

// The category of a step that failed on main, and that `yours` doesn't list.
fn unlisted_step(yours: List<Test>) -> Category {
  [.., entry] = compare([sample("shop > db > beforeAll", [failed()])], yours).entries
    else panic("main's step has an entry")
  entry.category
}

test "a step that's no longer listed is only fixed if something that it prepares has run" {
  expect unlisted_step([sample("shop > db > saves")]) == :fixed
  expect unlisted_step([sample("shop > db > saves", [failed()])]) == :fixed
  expect unlisted_step([sample("shop > db > orders > setUp", [failed()])]) == :fixed
  expect unlisted_step([]) == :disappeared
  expect unlisted_step([sample("shop > ui > opens")]) == :disappeared
  expect unlisted_step([sample("shop > db > saves", [:skipped("")])]) == :disappeared
  expect unlisted_step([sample("shop > db > setUp")]) == :disappeared
}

test "a step under one that failed is blocked, unless a test that it prepares passed" {
  other = sample(each("shop > setUp", "shop > db > setUp"), [failed()])
  expect unlisted_step([other]) == :blocked
  expect unlisted_step([other, sample("shop > db > saves", [failed()])]) == :blocked
  expect unlisted_step([other, sample("shop > db > saves")]) == :fixed
}

test "an unlisted step isn't fixed if it may have been replaced, and nor is any other test" {
  gone = each(
    namesake("db > setUp", 1, [failed()]),
    sample(`db > "before each" hook: adds/2`, [failed()]),
    Test {
      ..sample("db > setUp", [failed()]),
      main_path: MainPath { text: "/ci/cart/index.js", is_in_doubt: true },
    },
    sample("db > setUp", [:skipped("")]),
    sample("db > test_setup_wizard", [failed()]),
  )
  expect compare([gone], [sample("db > saves")]).entries.map(entry => entry.category)
    == [:newly_passing, :disappeared]
}
