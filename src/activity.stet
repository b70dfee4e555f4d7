// Says what ran in each of a build's suites. Many runners only list a setup step when it fails, so
// that's all that tells a step that was mended from one that was removed or skipped.
import ./blockers { dotted_path }
import ./names
import ./results { Place, Test }

// Some suites, by their dotted paths, with the files that each was seen in.
type Suites { files: Map<Text, Set<Text>> = Map() }

// Adds the place's own suite, and each one around it.
fn Suites.add(edit self, place: Place) {
  path = dotted_path(place)
  for end in 0..path.size + 1 {
    if end == 0 or end == path.size or path[end] == '.' {
      @files.get_or_insert(path[..end], Set()).add(place.file)
    }
  }
}

fn Suites.has(self, place: Place) -> Bool {
  files = @files.get(dotted_path(place)) else return false
  place.file.is_empty() or files.has("") or files.has(place.file)
}

pub type Activity { with_pass: Suites, with_failure: Suites }

pub fn Activity.new(tests: [Test]) -> Activity {
  var with_pass = Suites {}, with_failure = Suites {}
  for test in tests {
    // One step may pass though the suite's tests and its other steps are skipped.
    if test.has_passed() and not names.is_setup_step(test.name) { with_pass.add(test.place) }
    if test.has_failed() and test.name != results.unlisted_failure_name {
      with_failure.add(test.place)
    }
  }

  Activity { with_pass, with_failure }
}

// These look at the tests that a setup step in this place would prepare.
pub fn Activity.has_pass_in(self, place: Place) -> Bool { @with_pass.has(place) }

pub fn Activity.has_failure_in(self, place: Place) -> Bool { @with_failure.has(place) }
