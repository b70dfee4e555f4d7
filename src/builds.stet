// Loads one build's results from the disk.
import cli
import io
import ./junit
import ./results { Test }

pub data Unreadable { message: Text }

// `source` is one report, or a folder that has the reports of every shard and retry.
pub fn load(source: cli.File) -> List<Test> {
  runs = read_runs(source) catch io.Error(e) { fail Unreadable { message: e.unquoted() } }
  results.merge_retries(runs)
}

fn read_runs(source: cli.File) -> List<Test> {
  if io.stat(source.path()) is some(stat) and stat.kind == :folder { return read_folder(source) }
  read_report(source.path(), source.text())
    else fail Unreadable { message: "{source.text()}: this XML isn't a JUnit report" }
}

// Runners keep other files beside their reports, including other XML, so those are passed over.
fn read_folder(folder: cli.File) -> List<Test> {
  var runs = List<Test>(), has_report = false
  for entry in io.walk(folder.path(), _ => true) {
    name = "{folder.text().trim_suffix("/")}/{entry.name}"
    if entry.stat.kind == :link { refuse_outside_link(entry.path, name) }
    if entry.stat.kind == :folder or not entry.name.lower_ascii().ends_with(".xml") { continue }
    runs.append(read_report(entry.path, name) else continue)
    has_report = true
  }

  if not has_report {
    fail Unreadable { message: "{folder.text()}: it has no JUnit reports" }
  }

  runs
}

// Such a link can't be followed, and passing over it could leave out a whole shard's failures.
fn refuse_outside_link(link: Path, name: Str) {
  _ = io.stat(link) catch io.Error { reason: :denied, .. } {
    fail Unreadable { message: "{name}: this link leads out of the folder, so copy what it names" }
  }
}

fn read_report(path: Path, name: Str) -> List<Test>? {
  contents = io.read(path)
  junit.read(contents) catch e { fail Unreadable { message: "{name}: {e}" } }
}
