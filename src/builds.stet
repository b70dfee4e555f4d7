// Loads a build's results, and the diff between the builds.
import cli
import io
import ./diffs { Diff }
import ./encodings
import ./junit
import ./results { Report }

pub data Unreadable { message: Text }

// `source` is one report, or a folder that has the reports of every shard and retry.
pub fn load(source: cli.File) -> List<Report> {
  // A file that can't be read, or is damaged, is never passed over.
  claim if succeeds {
    io.walk never failed and io.read never failed and junit.read never failed
  }

  claim if succeeds { not result.is_empty() }

  read_reports(source) catch io.Error(e) { fail Unreadable { message: e.unquoted() } }
}

pub fn load_diff(source: cli.FileOrDash) -> Diff {
  claim if succeeds { io.Reader.read_all never failed and diffs.parse never failed }

  contents = io.reader_or_stdin(source.path()).read_all() catch e {
    fail Unreadable { message: e.unquoted() }
  }

  name = source.file()?.text() else "standard input"
  diffs.parse(encodings.decode(contents)) catch e { fail Unreadable { message: "{name}: {e}" } }
}

// The inner build's passes would look like the outer one's retries, and hide its failures.
pub fn refuse_nesting(main: cli.File, yours: cli.File) {
  for (inner, outer) in [(main, yours), (yours, main)] {
    is_inside = is_below(inner.path(), outer.path()) catch e {
      fail Unreadable { message: e.unquoted() }
    }

    if is_inside {
      fail Unreadable {
        message: "{inner.text()} is inside {outer.text()}, so it would count toward both builds",
      }
    }
  }
}

fn is_below(path: Path, folder: Path) -> Bool {
  is_folder(folder) and io.is_within(path, folder) and not io.is_same_file(path, folder)
}

fn is_folder(path: Path) -> Bool { io.stat(path) is some(stat) and stat.kind == :folder }

fn read_reports(source: cli.File) -> List<Report> {
  if is_folder(source.path()) { return read_folder(source) }
  report = read_report(source.path(), source.text())
    else fail Unreadable { message: "{source.text()}: this XML isn't a JUnit report" }
  [report]
}

// Runners keep other files beside their reports, including other XML, so those are passed over.
fn read_folder(folder: cli.File) -> List<Report> {
  var reports = List<Report>()
  for entry in io.walk(folder.path(), _ => true) {
    name = "{folder.text().trim_suffix("/")}/{entry.name}"
    if entry.stat.kind == :link { refuse_outside_link(entry.path, name) }
    if entry.stat.kind == :folder or not entry.name.lower_ascii().ends_with(".xml") { continue }
    reports.push(read_report(entry.path, name) else continue)
  }

  if reports.is_empty() {
    fail Unreadable { message: "{folder.text()}: it has no JUnit reports" }
  }

  reports
}

// Such a link can't be followed, and passing over it could leave out a whole shard's failures.
fn refuse_outside_link(link: Path, name: Str) {
  _ = io.stat(link) catch io.Error { reason: :denied, .. } {
    fail Unreadable { message: "{name}: this link leads out of the folder, so copy what it names" }
  }
}

fn read_report(path: Path, name: Str) -> Report? {
  contents = io.read(path)
  junit.read(contents) catch e { fail Unreadable { message: "{name}: {e}" } }
}
