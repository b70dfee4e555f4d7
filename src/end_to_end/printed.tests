// Reads back the report that the command printed.

// A test's line in the report. `notes` is what's in the parentheses after its label, if anything.
pub data TestLine { section: Text, label: Text, notes: Text }

pub fn test_lines(report: Str) -> List<TestLine> {
  var section = "", found = List<TestLine>()
  for line in report.lines() {
    if not line.is_empty() and not line.starts_with(" ") { section = line.cut_text(" (").0 }
    (label, notes) = (line.trim().strip_prefix("- ") else continue).cut_text("  (")
    found.push(TestLine { section, label, notes: notes?.trim_suffix(")") else "" })
  }

  found
}

// Returns as much of the test's old name as its notes give.
pub fn TestLine.former_name(self) -> Str? { @notes.cut_text("was ").1 }

// Returns the label that the test had on main, which is its own unless its notes give another.
pub fn TestLine.label_on_main(self) -> Text {
  name = @former_name() else return @label
  if name.has('>') { name } else { "{@label.cut('>').0}> {name}" }
}

pub fn section_size(report: Str, title: Str) -> Int {
  rest = report.cut_text("\n{title} (").1 else return 0
  rest.cut(')').0.to_int() else panic("a section's title ends in its size")
}
