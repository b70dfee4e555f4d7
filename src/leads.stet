// Traces a test to what the diff changed.
import ./causes
import ./diffs { Change, Diff }
import ./fitting { Files }
import ./results { Test }
import ./traces { Frame }

// A frame in a changed file, with the diff's path for that file.
pub data Lead { path: Text, line: Int, is_added: Bool }

pub type Changes { diff: Diff, files: Files, changed_files: Files }

pub fn Changes.new(take diff: Diff = Diff()) -> Changes {
  changed: List<Text> =
    diff.filter_map((path, file) => if file.change == :changed { path } else { none })
  Changes { diff, files: Files(diff.keys()), changed_files: Files(changed) }
}

// `test` has to be from your build, since main's traces have the old line numbers.
pub fn Changes.lead_of(self, test: Test) -> Lead? {
  // A line is called yours just if the diff adds it, and a lead is in the test's own trace.
  claim if result is some(lead) {
    lead.is_added == @adds(lead.path, lead.line)
      and is_named_by(lead, traces.frames_of(causes.first_failure(test)))
  }

  if @diff.is_empty() or not test.has_failed() { return none }
  @lead_among(traces.frames_of(causes.first_failure(test)))
}

spec fn Changes.adds(self, path: Str, line: Int) -> Bool {
  @diff.get(path) is some(file) and file.added.has(line)
}

spec fn is_named_by(lead: Lead, frames: [Frame]) -> Bool {
  any frame in frames {
    frame.line == lead.line and fitting.either_ends_in_other(frame.path, lead.path)
  }
}

// Returns the first frame on an added line, or else the first in a changed file.
fn Changes.lead_among(self, frames: [Frame]) -> Lead? {
  claim if result is some(lead) {
    lead.is_added == @adds(lead.path, lead.line) and is_named_by(lead, frames)
  }

  // No frame on an added line is passed over for one that isn't, or for nothing.
  claim every frame in frames {
    if @changed_files.fit(frame.path) is some(path) {
      result is some(lead) and (lead.is_added or not @adds(path, frame.line))
    }
  }

  var first: Lead? = none
  for frame in frames {
    path = @changed_files.fit(frame.path) else continue
    lead = Lead { path, line: frame.line, is_added: @diff[path].added.has(frame.line) }
    if lead.is_added { return lead }
    if first is none { first = lead }
  }

  first
}

// Says what the diff did to the test's file. If main's path was paired with one of yours, that may
// be a new file that only has its last name.
pub fn Changes.change_to_file(self, test: Test) -> Change? {
  @diff[try @files.fit(test.main_path?.text else test.place.file)].change
}
