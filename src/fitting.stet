// Finds the file of a diff that a path in a report stands for.
import ./paths { slashes }

// The files that end in certain names. An equal one has no other names.
data Candidates { equal: List<Text> = [], longer: List<Text> = [] }

// Thousands of files may be called index.js, so they're looked up by each of their endings.
pub type Files { by_ending: Map<Text, Candidates> }
  claim every ending, candidates in @by_ending { have_ending(candidates, ending) }

spec fn have_ending(candidates: Candidates, ending: Str) -> Bool {
  (every file in candidates.equal { names_of(file) == ending })
    and every file in candidates.longer { names_of(file).ends_with(ending) }
}

pub spec fn either_ends_in_other(a: Str, b: Str) -> Bool {
  names_of(a).ends_with(names_of(b)) or names_of(b).ends_with(names_of(a))
}

pub fn Files.new(paths: [Text]) -> Files {
  var by_ending = Map<Text, Candidates>()
  for path in paths {
    names = names_of(path)
    for at, byte in names.bytes {
      if byte != '/' { continue }
      edit candidates = by_ending.get_or_insert(names[at..], Candidates {})
      if at == 0 { candidates.equal.push(path) } else { candidates.longer.push(path) }
    }
  }

  Files { by_ending }
}

// A path fits a file if either ends in the other. An equal file wins, and then the one that shares
// the most names. On a tie, none does.
pub fn Files.fit(self, path: Str) -> Text? {
  claim if result is some(file) { either_ends_in_other(path, file) }

  names = names_of(path)
  var best: [Text] = []
  for at, byte in reverse names.bytes {
    if byte != '/' { continue }
    candidates = @by_ending.get(names[at..]) else break
    if not candidates.equal.is_empty() {
      best = candidates.equal
    } else if at == 0 {
      best = candidates.longer
    }
  }

  if best is [only] { only } else { none }
}

// Puts one slash before each name, so that one path can only end in another by whole names.
fn names_of(path: Str) -> Text {
  var names = ""
  for name in path.split_in(slashes) {
    if name != "" and name != "." { names.add("/{name}") }
  }

  names
}
