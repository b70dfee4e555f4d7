// Small builds with namesakes, retries, moves and renames, and a simple model of the section that
// each test is listed in. It follows README.md, and uses none of the real code.
import ../end_to_end/printed { test_lines }

// A few names that resemble each other, so that moves, renames, retries and namesakes are common.
pub table SuiteName | text: Str {
  cart              | "shop.Cart"
  basket            | "shop.Basket"
}

pub table CaseName | text: Str {
  pays             | "pays by card"
  pays_renamed     | "pays by credit card"
  euros            | "converts[eur]"
  dollars          | "converts[usd]"
}

pub table Outcome | xml: Str                       | has_pass: Bool | has_failure: Bool {
  passes          | ""                             | true           | false
  breaks          | `<failure message="no"/>`      | false          | true
  skips           | "<skipped/>"                   | false          | false
  recovers        | `<flakyFailure message="no"/>` | true           | true
}

pub data Listing { suite: SuiteName, name: CaseName, outcome: Outcome }

// Each item is one report file.
pub type Build = List<List<Listing>> where 1 <= it.size <= 3

fn Listing.title(self) -> Text { "{@suite.text} > {@name.text}" }

pub fn report_of(listings: [Listing]) -> Text {
  cases = listings.map(case => {
    "<testcase classname='{case.suite.text}' name='{case.name.text}'>{case.outcome.xml}</testcase>"
  })

  "<testsuite>{cases.join("")}</testsuite>"
}

fn is_listed_after_a_pass(reports: [List<Listing>], title: Str) -> Bool {
  reports.any(listings => {
    outcomes = listings.filter(case => case.title() == title).map(case => case.outcome)
    outcomes.find_where(outcome => outcome.has_pass) is some(at) and at < outcomes.size - 1
  })
}

// Pairs are guesses, so the model takes them from the report that was printed.
fn shared_titles(all_reports: [List<Listing>], report: Str) -> Set<Text> {
  titles = all_reports.flat_map(listings => listings.map(case => case.title()))
  var shared = Set.of(titles.filter(title => is_listed_after_a_pass(all_reports, title)))
  for line in test_lines(report) {
    pair: List<Text> = [line.label, line.label_on_main()]
    if pair.any(title => shared.has(title)) { shared.extend(pair) }
  }

  shared
}

// A listing's outcome, and the test that it should count toward.
data Counted { label: Text, outcome: Outcome }

fn count_listings(build: Build, shared: Set<Text>) -> List<Counted> {
  var counted = List<Counted>()
  for listings in build {
    for at, case in listings {
      title = case.title()
      number = listings[..at].count(earlier => earlier.title() == title) + 1
      is_numbered = number > 1 and shared.has(title)
      label = if is_numbered { "{title} #{number}" } else { title }
      counted.push(Counted { label, outcome: case.outcome })
    }
  }

  counted
}

fn outcomes_of(counted: [Counted], label: Str) -> List<Outcome> {
  counted.filter(each => each.label == label).map(each => each.outcome)
}

// The section for a test with these outcomes on main and in yours. Either list may be empty.
pub fn expected_section(before: [Outcome], now: [Outcome], is_surely_one_test: Bool) -> Str {
  passed_before = before.any(outcome => outcome.has_pass)
  failed_before = before.any(outcome => outcome.has_failure)
  passed_now = now.any(outcome => outcome.has_pass)
  failed_now = now.any(outcome => outcome.has_failure)
  if (passed_before and failed_before) or (passed_now and failed_now) { return "FLAKY" }
  if failed_now {
    return if failed_before { "STILL FAILING" } else { "NEW FAILURES" }
  }

  if passed_now and failed_before {
    return if is_surely_one_test { "FIXED" } else { "PASSING AFTER A CHANGE" }
  }

  if passed_now {
    return if passed_before { "STILL PASSING" } else { "NEWLY PASSING" }
  }

  if now.is_empty() { return "DISAPPEARED" }
  if passed_before or failed_before or before.is_empty() { return "NEWLY SKIPPED" }
  "STILL SKIPPED"
}

// The test is gone, has stopped running or no longer passes.
fn is_doubtful(before: [Outcome], now: [Outcome]) -> Bool {
  now.is_empty()
    or (before.any(outcome => outcome != :skips) and now.all(outcome => outcome == :skips))
    or (before.any(outcome => outcome.has_pass) and not now.any(outcome => outcome.has_pass))
}

// Expects the report with --all to list each test once, in its section, and to have the right
// totals and exit code.
pub fn check_report(main_build: Build, your_build: Build, report: Str, exit_code: Int) {
  shared = shared_titles(main_build + your_build, report)
  main_counted = count_listings(main_build, shared)
  your_counted = count_listings(your_build, shared)
  main_labels = Set.of(main_counted.map(each => each.label))
  your_labels = Set.of(your_counted.map(each => each.label))

  var listed_main = List<Text>(), listed_yours = List<Text>(), needs_a_look = false
  for line in test_lines(report) {
    label = line.label
    (title, number) = label.cut_text(" #")
    before = line.label_on_main()
    if before != label {
      (former_title, former_number) = before.cut_text(" #")
      expect not your_labels.has(former_title) and not main_labels.has(title)
      expect former_number == number
    }

    expect line.section == expected_section(
      outcomes_of(main_counted, before),
      outcomes_of(your_counted, label),
      before == label and not shared.has(title),
    )
    if is_doubtful(outcomes_of(main_counted, before), outcomes_of(your_counted, label)) {
      needs_a_look = true
    }

    if main_labels.has(before) { listed_main.push(before) }
    if your_labels.has(label) { listed_yours.push(label) }
  }

  expect listed_main.sorted() == main_labels.keys().sorted()
  expect listed_yours.sorted() == your_labels.keys().sorted()
  expect report.contains(": {main_labels.size} on main, {your_labels.size} in yours)")
  expect exit_code == if report.contains("NEW FAILURES") { 1 } else if needs_a_look { 4 } else { 0 }
}
