// Small projects with files, nested suites, setup steps, dependencies and several messages, and a
// simple model of their reports. It follows README.md and NOTES.md, and uses none of the real code.
import random

table Spot | suites: Str   | file: Str {
  shop     | "shop"        | "shop.js"
  cart     | "shop > cart" | "shop.js"
  twin     | "shop > cart" | "twin.js"
  tax      | "shop > tax"  | ""
  shopping | "shopping"    | "shop.js"
}

// No two are alike, so a test may be taken for moved, but never for renamed.
table Name | text: Str {
  setup    | "beforeAll"
  login    | "login"
  pays     | "pays"
  ships    | "ships"
}

table Outcome | element: Str | message: Str          | cause: Str {
  passes      | ""           | ""                    | ""
  port_closed | "failure"    | "port 4001 is closed" | "port <n> is closed"
  other_port  | "error"      | "port 4002 is closed" | "port <n> is closed"
  no_table    | "failure"    | "no table"            | "no table"
  skips       | "skipped"    | ""                    | ""
  needs_login | "skipped"    | "depends on login"    | ""
  needs_pays  | "skipped"    | "depends on pays"     | ""
}

// A run and its retry. It's empty if the build doesn't have the test.
type Attempts = List<Outcome> where it.size <= 2

data Case { spot: Spot, name: Name, before: Attempts, now: Attempts }

pub data Project { cases: List<Case>, has_two_checkouts: Bool }

pub fn Project.draw(edit rng: random.Rng) -> Project {
  cases = List.filled_by(rng.below(16), _ => Case {
    spot: Spot.all[rng.below(Spot.all.size)],
    name: Name.all[rng.below(Name.all.size)],
    before: draw_attempts(edit rng),
    now: draw_attempts(edit rng),
  })

  Project { cases, has_two_checkouts: rng.below(2) == 0 }
}

fn draw_attempts(edit rng: random.Rng) -> Attempts {
  List.filled_by(rng.below(3), _ => {
    if rng.below(4) == 0 { Outcome.passes } else { Outcome.all[rng.below(Outcome.all.size)] }
  })
}

// A test in one build.
data Run { spot: Spot, name: Text, attempts: List<Outcome> }

fn Run.label(self) -> Text { "{@spot.suites} > {@name}" }

fn Run.passed(self) -> Bool { @attempts.has(:passes) }

fn Run.failures(self) -> List<Outcome> { @attempts.filter(outcome => outcome.cause != "") }

fn Run.failed(self) -> Bool { not @failures().is_empty() }

fn Run.ran(self) -> Bool { @passed() or @failed() }

// Every spot has a test that stays, so no suite is taken for moved.
fn Project.runs(self, is_main: Bool) -> List<Run> {
  var runs = Spot.all.map(spot => Run { spot, name: "stays", attempts: [:passes] })
  for at, case in @cases {
    if @cases[..at].any(earlier => earlier.spot == case.spot and earlier.name == case.name) {
      continue
    }

    attempts = if is_main { case.before } else { case.now }
    if not attempts.is_empty() {
      runs.push(Run { spot: case.spot, name: case.name.text, attempts })
    }
  }

  runs
}

// Returns the build's first report, and the report of its retries.
pub fn Project.reports(self, is_main: Bool) -> List<Text> {
  checkout = if not @has_two_checkouts { "" } else if is_main { "/ci/" } else { `C:\me\` }
  runs = @runs(is_main)
  List.filled_by(2, round => {
    cases =
      runs.filter_map(run => run.attempts.get(round).map(outcome => run.xml(outcome, checkout)))
    "<testsuites>{cases.join("")}</testsuites>"
  })
}

fn Run.xml(self, outcome: Outcome, checkout: Str) -> Text {
  file = if @spot.file == "" { "" } else { " file='{checkout}{@spot.file}'" }
  body = if outcome == :passes { "" } else { "<{outcome.element} message='{outcome.message}'/>" }
  var xml = "<testcase name='{@name}'{file}>{body}</testcase>"
  for suite in reverse @spot.suites.split_text(" > ").map(part => "{part}") {
    xml = "<testsuite name='{suite}'>{xml}</testsuite>"
  }

  xml
}

// A test is followed to another spot if no other in either build has its name.
fn partner_of(run: Run, own: [Run], other: [Run]) -> Run? {
  candidates = other.filter(each => each.name == run.name)
  if candidates.first_where(each => each.spot == run.spot) is some(same) { return same }
  [only] = candidates else return none
  if run.name != "beforeAll" and own.count(each => each.name == run.name) == 1 {
    only
  } else {
    none
  }
}

fn Spot.holds(self, inner: Spot) -> Bool {
  "{inner.suites} > ".starts_with("{@suites} > ")
    and (inner.file == "" or @file == "" or inner.file == @file)
}

fn failed_setup_around(spot: Spot, yours: [Run]) -> Run? {
  steps = yours.filter(step => step.name == "beforeAll" and step.failed() and step.spot.holds(spot))
  steps.sorted_by(step => -step.spot.suites.size).first()
}

fn dependency_of(run: Run, yours: [Run]) -> Run? {
  for outcome in run.attempts {
    name = outcome.message.strip_prefix("depends on ") else continue
    suspects = yours.filter(each => each.name == name and (each.failed() or not each.passed()))
    nearby = suspects.filter(each => each.spot == run.spot)
    [found] = (if nearby.is_empty() { suspects } else { nearby }) else continue
    if found != run { return found }
  }

  none
}

fn blocker_of(skipped: Run, yours: [Run]) -> Run? {
  var run = copy skipped
  for _ in yours {  // A longer chain would be a cycle.
    dependency = dependency_of(run, yours)
    if dependency is some(needed) and needed.failed() { return needed }
    if failed_setup_around(run.spot, yours) is some(step) { return step }
    run = try dependency
  }

  none
}

// A test in both builds. `blocker` is what's to blame if it turns out to have stopped running.
// If only main has it, `below` is your tests that it would prepare, were it a setup step.
data Row { before: Run?, now: Run?, blocker: Run?, below: List<Run> = [] }

// Names the file of a test that would print like another. Every file is in your build.
fn label_among(rows: [Row], run: Run) -> Text {
  is_alike = rows.count(row => (row.now else row.before)?.label() == run.label()) > 1
  if is_alike and run.spot.file != "" { "{run.label()} in {run.spot.file}" } else { run.label() }
}

fn Project.rows(self) -> List<Row> {
  main = @runs(is_main: true)
  yours = @runs(is_main: false)
  kept = yours.map(now => {
    Row { before: partner_of(now, yours, main), now, blocker: blocker_of(now, yours) }
  })

  kept + main.filter(before => partner_of(before, main, yours) is none).map(before => {
    below = yours.filter(now => before.spot.holds(now.spot))
    Row { before, now: none, blocker: failed_setup_around(before.spot, yours), below }
  })
}

fn Row.has_moved(self) -> Bool {
  @before is some(before) and @now is some(now) and before.spot != now.spot
}

// It's a setup step that failed on main, and that your build ran without listing it.
fn Row.is_mended_step(self) -> Bool {
  step = @before else return false
  if step.name != "beforeAll" or not step.failed() or step.passed() { return false }
  @below.any(run => {
    (run.passed() and run.name != "beforeAll") or (run.failed() and @blocker is none)
  })
}

pub const sections: List<Text> = [
  "New failures",
  "Blocked by a failure",
  "Failing differently",
  "Disappeared",
  "Newly skipped",
  "Flaky",
  "Fixed",
  "Passing after a change",
  "Still failing",
  "Newly passing",
  "Still skipped",
  "Still passing",
]

fn Row.section(self) -> Str {
  if @before is some(run) and run.passed() and run.failed() { return "Flaky" }
  if @now is some(run) and run.passed() and run.failed() { return "Flaky" }
  old_failures = @before?.failures() else []
  if @now is some(now) and now.failures() is [first, ..] {
    if old_failures.any(failure => failure.cause == first.cause) { return "Still failing" }
    return if old_failures.is_empty() or @has_moved() {
      "New failures"
    } else {
      "Failing differently"
    }
  }

  if @now?.passed() == true {
    if @before?.passed() == true { return "Still passing" }
    if old_failures.is_empty() { return "Newly passing" }
    return if @has_moved() { "Passing after a change" } else { "Fixed" }
  }

  if @is_mended_step() { return "Fixed" }
  was_skipped = @before?.ran() == false
  if @blocker is not none and not was_skipped { return "Blocked by a failure" }
  if @now is none { "Disappeared" } else if was_skipped { "Still skipped" } else { "Newly skipped" }
}

// It's gone, has stopped running, fails differently, or went from flaky to failing.
fn Row.needs_a_look(self) -> Bool {
  now = @now else return not @is_mended_step()
  before = @before else return false
  (before.ran() and not now.ran())
    or @section() == "Failing differently"
    or (before.passed() and not now.passed())
}

fn Row.line(self, rows: [Row]) -> Text {
  label = label_among(rows, @now else (@before else panic("a row has a test")))
  if @has_moved() { "- {label} (moved)" } else { "- {label}" }
}

fn Row.first_failure(self) -> Outcome {
  (@now else panic("a new failure is in your build")).failures()[0]
}

fn rows_in(rows: [Row], section: Str) -> List<Row> { rows.filter(row => row.section() == section) }

pub fn Project.exit_code(self) -> Int {
  rows = @rows()
  if not rows_in(rows, "New failures").is_empty() { return 1 }
  if rows.any(row => row.needs_a_look()) { 4 } else { 0 }
}

fn headline(rows: [Row]) -> Text {
  failures = rows_in(rows, "New failures")
  causes = Set.of(failures.map(row => "{row.first_failure().cause}"))
  doubts = rows.count(row => row.needs_a_look())
  if not failures.is_empty() {
    "Your build has {failures.size.with_noun("new failure")}, from {causes.size.with_noun("likely cause")}."
  } else if doubts > 0 {
    "No new failures, but {doubts.with_noun("test needs", "tests need")} a look."
  } else {
    "No new failures."
  }
}

fn blocked_count(rows: [Row], failures: [Row]) -> Int {
  rows_in(rows, "Blocked by a failure")
    .count(row => failures.any(failure => failure.now == row.blocker))
}

fn group_lines(rows: [Row]) -> List<Text> {
  groups = rows_in(rows, "New failures").group_by(row => "{row.first_failure().cause}").values()
  var lines = List<Text>()
  for index, group in groups.sorted_by(each => -(each.size + blocked_count(rows, each))) {
    failure = group[0].first_failure()
    blocked = blocked_count(rows, group)
    lines.push("{index + 1}. {if group.size == 1 { failure.message } else { failure.cause }}")
    lines.push(
      if blocked == 0 {
        "{group.size} failed:"
      } else {
        "{group.size} failed, blocking {blocked} more:"
      }
    )
    lines += group.map(row => row.line(rows))
  }

  lines
}

// What `outline_of` should give for the report with --all.
pub fn Project.outline(self) -> List<Text> {
  rows = @rows()
  sizes = "{@runs(is_main: true).size} on main, {@runs(is_main: false).size} in yours"
  var lines: List<Text> = [headline(rows)]
  var totals: List<Text> = ["ALL TESTS ({rows.size}: {sizes})"]
  for section in sections {
    listed = rows_in(rows, section)
    if listed.is_empty() { continue }
    lines.push("{section.upper_ascii()} ({listed.size})")
    totals.push("{section} {listed.size}")
    match section {
      "New failures" => lines += group_lines(rows)
      "Blocked by a failure" => for blocker, blocked in listed.group_by(row => row.blocker) {
        lines.push("By {label_among(rows, blocker else panic("a blocked test has a blocker"))}")
        lines += blocked.map(row => row.line(rows))
      }
      else => lines += listed.map(row => row.line(rows))
    }
  }

  lines + totals
}

// Returns a report's lines without their spacing, examples and notes, but with each file that's
// named in your checkout, and each move marked.
pub fn outline_of(report: Str) -> List<Text> {
  report.lines()
    .filter(line => not line.is_empty() and not line.contains("For example:"))
    .map(line => {
      (start, notes) = line.cut_text("  (")
      var text = start.words().list().join(" ")
      if notes?.strip_prefix("in ") is some(rest) {
        text.add(" in {rest.cut(';').0.trim_suffix(")").trim_prefix(`C:\me\`)}")
      }

      if notes?.contains("was ") == true { "{text} (moved)" } else { text }
    })
}
