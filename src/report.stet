// Writes a comparison for a person to read.
import printf
import unicode
import ./causes
import ./comparison { Category, Comparison, Entry, status_at }
import ./diffs { Change }
import ./gists
import ./groups { Group, LikelyCause }
import ./leads { Changes, Lead }
import ./results { Status, Test }

const short_list_size = 10
const message_width = 200
const category_width = 24

// What's printed for a test: its suites, name and number.
data Label { suites: [Text], name: Str, number: Int }

fn label_of(test: Test) -> Label {
  Label { suites: test.place.suites, name: test.printed_name(), number: test.number else 1 }
}

// The labels that several tests in the totals have.
type Lookalikes { labels: Set<Label> }

fn Lookalikes.new(comparison: Comparison) -> Lookalikes {
  var seen = Set<Label>(), labels = Set<Label>()
  for entry in comparison.entries {
    label = label_of(comparison.test_of(entry))
    if seen.has(label) { labels.add(label) } else { seen.add(label) }
  }

  Lookalikes { labels }
}

// Returns the test's full name and its notes, with its file first if it takes that to tell it
// apart.
fn Lookalikes.name_with_notes(self, test: Test, take notes: List<Text>) -> Text {
  if not test.place.file.is_empty() and @labels.has(label_of(test)) {
    notes.insert(0, "in {test.place.file}")
  }

  if notes.is_empty() { test.full_name() } else { "{test.full_name()}  ({notes.join("; ")})" }
}

// What it takes to write any test's line. With `shows_all`, no list is shortened or left out.
data Writer {
  comparison: read Comparison,
  changes: read Changes,
  lookalikes: Lookalikes,
  shows_all: Bool,
}

pub fn write(comparison: Comparison, shows_all: Bool, changes: Changes = Changes()) -> Text {
  grouped = groups.join_by_lead(groups.group_new_failures(comparison), comparison, changes)
  writer = Writer { comparison, changes, lookalikes: Lookalikes(comparison), shows_all }
  var lines: List<Text> = [headline(comparison, grouped)]
  for category in Category.all {
    entries = comparison.entries_in(category)
    if entries.is_empty() or (category.is_routine and not shows_all) { continue }
    lines += ["", "{category.title.upper_ascii()} ({entries.size.with_commas()})"]
    if category == :new_failure {
      for index, likely in grouped { lines += writer.cause_lines(index + 1, likely) }
    } else if category == :blocked {
      lines += writer.blocked_lines(entries)
    } else {
      lines += writer.test_lines(entries, "  ")
    }
  }

  // A wrong guess at a rename would hide a test that disappeared, so every guess is shown.
  guesses = comparison.entries.filter(entry => entry.category.is_routine and entry.is_guess)
  if not shows_all and not guesses.is_empty() {
    lines += [
      "",
      "OTHERS THAT WERE MOVED, RENAMED OR GIVEN NEW PARAMETERS ({guesses.size.with_commas()})",
    ]
    lines += writer.test_lines(guesses, "  ")
  }

  lines += [""] + totals(comparison)

  // Names and messages are other people's text, and mustn't control the terminal.
  lines.map(line => printf.replace_control_chars(line)).join("\n") + "\n"
}

fn headline(comparison: Comparison, grouped: [LikelyCause]) -> Text {
  match comparison.verdict() {
    :broken => {
      failures = comparison.entries_in(:new_failure).size.with_noun("new failure")
      "Your build has {failures}, from {grouped.size.with_noun("likely cause")}."
    }
    :needs_a_look => {
      count = comparison.entries.count(entry => comparison.needs_a_look(entry))
      "No new failures, but {count.with_noun("test needs", "tests need")} a look."
    }
    :all_well => "No new failures."
  }
}

fn Writer.cause_lines(self, number: Int, likely: LikelyCause) -> List<Text> {
  var lines: List<Text> = [""]
  for index, group in likely.parts {
    lines += heading_lines(if index == 0 { "  {number}." } else { "     Also:" }, group)
    if index == 0 and likely.lead is some(found) {
      lines.push("     At {lead_phrase(found.lead)}{share(found.count, group.failures.size)}")
    }

    lines.push(count_line(group))
    lines += @test_lines(group.failures, "       ")
  }

  lines
}

fn heading_lines(start: Str, group: Group) -> List<Text> {
  // With one failure, there are no details to hide.
  message = if group.failures.size == 1 { group.example } else { group.cause.message }
  var lines: List<Text> = ["{start} {heading(group.cause.kind, message)}"]
  if message != group.example { lines.push("     For example: {shortened(group.example)}") }
  lines
}

fn count_line(group: Group) -> Text {
  place = group.cause.scope?.short_name() else ""
  scope = if place.is_empty() { "" } else { " in {place}" }
  blocked = if group.blocked_count == 0 {
    ""
  } else {
    ", blocking {group.blocked_count.with_commas()} more"
  }

  "     {group.failures.size.with_commas()} failed{scope}{blocked}:"
}

fn share(count: Int, total: Int) -> Text {
  if count == total { "" } else { " ({count.with_commas()} of {total.with_commas()})" }
}

fn Writer.blocked_lines(self, entries: [Entry]) -> List<Text> {
  var lines = List<Text>()
  for blocker, blocked in entries.group_by(entry => entry.blocker) {
    test = @comparison.yours[blocker else panic("a blocked test has a blocker")]
    lines.push("  By {@lookalikes.name_with_notes(test, [failure_heading(test)])}")
    lines += @test_lines(blocked, "    ")
  }

  lines
}

// What's printed for a failure: its kind and its message.
fn heading(kind: Str, message: Str) -> Text {
  parts = [kind, message].filter(part => not part.is_empty())
  if parts.is_empty() { "(no message)" } else { shortened(parts.join(": ")) }
}

fn shortened(message: Str) -> Text { unicode.truncate(message, message_width) }

fn Writer.test_lines(self, entries: [Entry], indent: Str) -> List<Text> {
  shown = if @shows_all { entries } else { entries.first_items(short_list_size) }
  var lines = shown.map(entry => "{indent}- {@describe(entry)}")
  if shown.size < entries.size {
    lines.push("{indent}  and {(entries.size - shown.size).with_commas()} more (--all lists them)")
  }

  lines
}

fn Writer.describe(self, entry: Entry) -> Text {
  test = @comparison.test_of(entry)
  main_status = status_at(@comparison.main, entry.main)
  your_status = status_at(@comparison.yours, entry.yours)
  var notes = List<Text>()
  if history(entry.category, main_status, your_status) is some(note) { notes.push(note) }
  if entry.main is some(at) {
    main = @comparison.main[at]
    if entry.is_guess {
      notes.push("was {former_name(main, test)}")
    } else if entry.category == :passing_after_change
        and main.main_path is some(path)
        and path.is_in_doubt {
      notes.push("was {main.numbered_name()} in {path.text}")
    }

    if entry.category == :failing_differently {
      notes += ["now {failure_heading(test)}", "before {failure_heading(main)}"]
    }
  }

  if diff_note(@changes, entry, test) is some(note) { notes.push(note) }
  @lookalikes.name_with_notes(test, notes)
}

fn diff_note(changes: Changes, entry: Entry, test: Test) -> Text? {
  match entry.category {
    :failing_differently | :flaky | :still_failing if entry.yours is not none => {
      "at {lead_phrase(try changes.lead_of(test))}"
    }
    :disappeared | :newly_skipped | :fixed | :passing_after_change => {
      file_phrase(try changes.change_to_file(test))
    }
    else => none
  }
}

table file_phrase(change: Change) -> Str? {
  :changed => "you changed its file"
  :deleted => "you deleted its file"
  :no_hunk => none
}

fn lead_phrase(lead: Lead) -> Text {
  how = if lead.is_added { "a line you changed" } else { "in a file you changed" }
  "{lead.path}:{lead.line}, {how}"
}

// Gives only as much of the old name as it takes to show the change.
fn former_name(main: Test, yours: Test) -> Text {
  if main.name != yours.name and main.place == yours.place { return main.numbered_name() }
  if main.place.suites != yours.place.suites or main.place.file.is_empty() {
    return main.full_name()
  }

  "{main.numbered_name()} in {main.place.file}"
}

fn failure_heading(test: Test) -> Text {
  gist = gists.gist_of(causes.first_failure(test))
  heading(gist.kind, gist.line)
}

// Says what the test did, where its category doesn't make that plain.
fn history(category: Category, main: Status, yours: Status) -> Text? {
  if category == :flaky { return "{phrase(main)} on main, {phrase(yours)} in yours" }
  if category == :fixed and yours == :absent { return "no longer listed" }
  is_plain = match category {
    :fixed | :failing_differently | :still_failing | :still_skipped => true
    else => main == :passed
  }

  if is_plain { none } else { "{phrase(main)} on main" }
}

table phrase(status: Status) -> Str {
  :passed  => "passed"
  :failed  => "failed"
  :flaky   => "flaky"
  :skipped => "skipped"
  :absent  => "not"
}

fn totals(comparison: Comparison) -> List<Text> {
  total = comparison.entries.size.with_commas()
  on_main = comparison.main.size.with_commas()
  in_yours = comparison.yours.size.with_commas()
  var lines: List<Text> = ["ALL TESTS ({total}: {on_main} on main, {in_yours} in yours)"]
  for category in Category.all {
    count = comparison.entries.count(entry => entry.category == category)
    if count > 0 {
      lines.push(
        "  {category.title.pad_end(category_width)}{count.with_commas().pad_start(total.size)}"
      )
    }
  }

  lines
}
