// Two builds are seldom checked out in the same folder. This gives main's files the paths that they
// have in your build, so that one file has one path from here on.
import ./matching { Matching }
import ./paths { compared_part, is_absolute, portable_path, slashes }
import ./results { Listing, MainPath, Report }

pub fn adopt_paths(edit main: List<Report>, yours: [Report]) {
  // Nothing changes but the folders in paths, and the marks of what those were.
  claim main.size == (old main).size
  claim every at, report in main { differs_only_in_folders(report, (old main)[at]) }

  paths = your_paths(files_of(main), files_of(yours))
  doubtful = doubtful_paths(paths)
  for edit report in main { replace_paths(edit report, paths, doubtful) }
}

spec fn differs_only_in_folders(report: [Listing], original: [Listing]) -> Bool {
  report.size == original.size and every at, listing in report {
    listing.name == original[at].name
      and listing.attempts == original[at].attempts
      and listing.has_added_parameter == original[at].has_added_parameter
      and listing.place.suites == original[at].place.suites
      and compared_part(listing.place.file) == compared_part(original[at].place.file)
  }
}

fn replace_paths(edit report: Report, paths: Map<Text, Text>, doubtful: Set<Text>) {
  proved require every before, now in paths { compared_part(before) == compared_part(now) }
  claim differs_only_in_folders(report, old report)

  for edit listing in report {
    path = paths.get(listing.place.file) else continue
    is_in_doubt = doubtful.has(listing.place.file)
    listing.main_path = MainPath { text: replace(edit listing.place.file, path), is_in_doubt }
  }
}

fn files_of(build: [Report]) -> List<Text> {
  var files = Set<Text>()
  for report in build {
    for listing in report {
      if not listing.place.file.is_empty() { files.add(listing.place.file) }
    }
  }

  files.keys()
}

// Maps main's paths to yours. Surer evidence goes first.
fn your_paths(main: [Text], yours: [Text]) -> Map<Text, Text> {
  claim every before, now in result { compared_part(before) == compared_part(now) }

  var files = Matching(main.size, yours.size)
  files.link_by_key(main.map(path => some(path)), yours.map(path => some(path)))

  // Two paths are one file if they end in the same names, and no other in either build does.
  deepest = main.map(path => folders_of(path).size).max() else 0
  for depth in 0..deepest + 1 {
    invariant keeps_names(files, main, yours)

    files.link_by_key(
      main.map(path => some(ending(path, depth))),
      yours.map(path => some(ending(path, depth))),
    )
  }

  // That leaves /ci/index.js if there's also a /ci/cart/index.js, but the others show where it is.
  (main_checkout, your_checkout) = usual_checkouts(files, main, yours)
  files.link_by_key(
    main.map(path => ending_below(path, main_checkout)),
    yours.map(path => ending_below(path, your_checkout)),
  )

  prove keeps_names(files, main, yours)
  var paths = Map<Text, Text>()
  for at, partner in files.to_yours { paths[main[at]] = yours[partner else continue] }

  paths
}

spec fn keeps_names(files: Matching, main: [Text], yours: [Text]) -> Bool {
  files.to_yours.size == main.size
    and files.to_main.size == yours.size
    and every at, partner in files.to_yours {
      if partner is some(other) { compared_part(main[at]) == compared_part(yours[other]) }
    }
}

// The folders that are left of main's path and of yours, once their common ending is removed.
type Difference = (List<Text>, List<Text>)

fn difference(main: Str, yours: Str) -> Difference {
  var before = folders_of(main), now = folders_of(yours)
  while not before.is_empty() and before.last() == now.last() {
    _ = before.pop()
    _ = now.pop()
  }

  (before, now)
}

// Returns the two folders that most pairs of paths differ by.
fn usual_checkouts(files: Matching, main: [Text], yours: [Text]) -> Difference {
  var counts = Map<Difference, Int>()
  for at, partner in files.to_yours {
    counts.increment(difference(main[at], yours[partner else continue]))
  }

  usual = counts.entry_list().max_by(entry => entry.value) else return ([], [])
  usual.key
}

// Returns those of main's paths that changed, but not as more than half of the absolute paths did.
// Each may be from a shard that ran in another folder, or may be a file that was deleted.
fn doubtful_paths(paths: Map<Text, Text>) -> Set<Text> {
  absolute = paths.entry_list().filter(pair => is_absolute(pair.key) or is_absolute(pair.value))
  var doubtful = Set<Text>()
  for _, alike in absolute.group_by(pair => difference(pair.key, pair.value)) {
    if 2 * alike.size > absolute.size { continue }
    for pair in alike {
      if pair.key != pair.value { doubtful.add(pair.key) }
    }
  }

  doubtful
}

// A file's name, and the innermost of its folders. All of a relative path counts as its name.
data Ending { folders: List<Text>, name: Text }

fn ending(path: Str, depth: Size) -> Ending {
  claim result.name.bytes == compared_part(path)

  Ending { folders: copy folders_of(path).last_items(depth), name: portable_path(path) }
}

fn ending_below(path: Str, checkout: [Text]) -> Ending? {
  claim if result is some(found) { found.name.bytes == compared_part(path) }

  folders = folders_of(path)
  if folders.first_items(checkout.size) != checkout { return none }
  ending(path, folders.size - checkout.size)
}

fn folders_of(path: Str) -> List<Text> {
  folder = path.trim_suffix(portable_path(path))
  folder.split_in(slashes).filter(name => not name.is_empty()).map(name => "{name}")
}
