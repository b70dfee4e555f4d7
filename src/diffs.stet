// Reads what `git diff` prints.

// A changed file has a hunk, and isn't deleted. A file has no hunk if it's binary or empty, or if
// only its name or mode is different.
pub type Change = changed | deleted | no_hunk

// `added` has the new numbers of the lines that the diff adds.
pub data File { change: Change = :no_hunk, added: Set<Int> = Set() }

// Each file goes by its new path, or by its old one if it's deleted.
pub type Diff = Map<Text, File>

pub table Problem | message: LogLine {
  no_files        | "this isn't a diff"
  bad_name        | "a file's name is missing or damaged"
  no_hunk_header  | "a hunk's header is missing or damaged"
  short_hunk      | "a hunk is cut short"
  long_hunk       | "a hunk has more lines than its header counts"
}

Problem is Shown {
  fn text(self) -> LogLine { @message }
}

// These may come between a file's "diff --git" and its "---".
const header_starts: List<Text> = [
  "old mode ",
  "new mode ",
  "new file mode ",
  "deleted file mode ",
  "similarity index ",
  "dissimilarity index ",
  "rename ",
  "copy ",
  "index ",
]

// The lines that are left to read.
type Input { lines: [Str] }

fn Input.peek(self) -> Str { @lines.first() else "" }

fn Input.skip(edit self, count: Size = 1) { @lines = @lines[count..] }

// If the next line has this start, it's consumed, and the rest of it is returned.
fn Input.eat(edit self, start: Str) -> Text? {
  rest = try @peek().strip_prefix(start)
  @skip()
  rest
}

// Text around the files, such as a commit's message or a binary patch, is passed over.
pub fn parse(text: Str) -> Diff {
  lines = text.lines()
  var input = Input { lines }, diff = Diff()
  while input.lines.first() is some(line) {
    if line.starts_with("diff --git ") or line.starts_with("--- ") {
      read_file(edit input, edit diff)
    } else if line.starts_with("@@") {
      fail Problem.bad_name
    } else {
      input.skip()
    }
  }

  if diff.is_empty() and not lines.all(line => line.is_blank()) { fail Problem.no_files }
  diff
}

fn read_file(edit input: Input, edit diff: Diff) {
  if input.eat("diff --git ") is some(names) {
    (path, change) = read_git_header(edit input, names)
    if not input.peek().starts_with("--- ") {
      diff.get_or_insert(path, File {}).change = change
      return
    }
  }

  before = unquoted(input.eat("--- ") else fail Problem.bad_name)
  now = unquoted(input.eat("+++ ") else fail Problem.bad_name)
  is_deleted = now == "/dev/null"
  path = if is_deleted { before.trim_prefix("a/") } else { now.trim_prefix("b/") }

  // If a link becomes a file, git deletes its path and then adds it again.
  edit file = diff.get_or_insert(path, File {})
  file.change = if is_deleted { :deleted } else { :changed }
  loop {
    header = parse_hunk_header(input.eat("@@ ") else "") else fail Problem.no_hunk_header
    hunk = read_hunk(header, input.lines)
    file.added.extend(hunk.added)
    input.skip(hunk.size)
    if not input.peek().starts_with("@") { break }
  }

  // A patch in a mail ends with a signature.
  next = input.peek()
  if next.get(0) is some('+' | '-' | ' ') and not next.starts_with("--- ") and next != "-- " {
    fail Problem.long_hunk
  }
}

// Returns the file's path, and what became of it if no hunk follows.
fn read_git_header(edit input: Input, names: Str) -> (Text, Change) {
  name = second_name(names)
  var path: Text = name.trim_prefix("b/"), change = Change.no_hunk
  while header_starts.any(start => input.peek().starts_with(start)) {
    line = input.peek()
    if line.starts_with("deleted file mode ") { change = :deleted }
    if (line.strip_prefix("rename to ") else line.strip_prefix("copy to ")) is some(new_name) {
      path = unquoted(new_name)
    }

    input.skip()
  }

  (path, change)
}

// A space isn't quoted, but the two names are as long as each other unless a later line gives them.
fn second_name(names: Str) -> Text {
  if names.strip_suffix("\"")?.split_text(" \"").last() is some(quoted) {
    return unquoted("\"{quoted}\"")
  }

  names.last_bytes(names.size / 2)
}

// git puts a name in quotes if it has unusual bytes, and writes those as C does. A tab follows a
// name that has a space.
fn unquoted(written: Str) -> Text {
  name = written.cut('\t').0
  var rest = name.bytes.strip_prefix("\"") else return name
  var bytes = List<u8>()
  while rest != "\"" {
    (byte, size) = first_byte(rest) else fail Problem.bad_name
    bytes.push(byte)
    rest = rest[size..]
  }

  bytes.utf8_lossy()
}

// Returns the byte that the rest of a quoted name starts with, and how long it is as written.
fn first_byte(rest: [u8]) -> (u8, Size)? {
  match rest {
    [] => none
    ['\\', escaped, ..] if escaped is '"' | '\\' => (escaped, 2)
    ['\\', '0'..='3', _, _, ..] => (try u8.of(try rest[1..4].parse_digits(8)), 4)
    ['\\', letter, ..] => (try u8.of(7 + (try "abtnvfr".find(letter))), 2)
    [byte, ..] => (byte, 1)
  }
}

// `start` is the new number of the hunk's first line.
data HunkHeader { old_count: Size, start: Size, new_count: Size }

// Reads what follows the "@@ " in "@@ -9,6 +9,7 @@ any text".
fn parse_hunk_header(text: Str) -> HunkHeader? {
  [before, now, "@@", ..] = text.split(' ').list() else return none
  (_, old_count) = try parse_range(try before.strip_prefix("-"))
  (start, new_count) = try parse_range(try now.strip_prefix("+"))
  HunkHeader { old_count, start, new_count }
}

// git leaves out a count of 1.
fn parse_range(text: Str) -> (Size, Size)? {
  (start, count) = text.cut(',')
  (try Size.of(try start.parse_digits(10)), try Size.of(try (count else "1").parse_digits(10)))
}

// `size` is how many of the diff's lines the hunk takes up, after its header.
data Hunk { size: Size, added: List<Int> }

// Only the counts say where a hunk ends, since a line such as "+++ b/x" may be a part of it.
fn read_hunk(header: HunkHeader, lines: [Str]) -> Hunk {
  // A hunk is only accepted with all the lines that its header counts.
  claim if succeeds {
    result.size <= lines.size
      and lines[..result.size].count(is_old_line) == header.old_count
      and lines[..result.size].count(is_new_line) == header.new_count
  }

  claim if succeeds {
    result.added == added_numbers(header.start, lines[..result.size])
  }

  var size = 0, old_count = 0, new_count = 0, added = List<Int>()
  while old_count < header.old_count or new_count < header.new_count {
    invariant old_count == lines[..size].count(is_old_line)
    invariant new_count == lines[..size].count(is_new_line)

    line = lines.get(size) else fail Problem.short_hunk

    // The space may be left off an empty line of context.
    match line.get(0) {
      some(' ') | none => {
        old_count += 1
        new_count += 1
      }
      some('-') => old_count += 1
      some('+') => {
        added.push(header.start + new_count)
        new_count += 1
      }
      some('\\') => {}  // "\ No newline at end of file"
      else => fail Problem.short_hunk
    }

    size += 1
  }

  if old_count > header.old_count or new_count > header.new_count { fail Problem.long_hunk }
  if lines.get(size)?.get(0) == '\\' { size += 1 }
  Hunk { size, added }
}

spec fn is_old_line(line: Str) -> Bool { line.bytes is [] | [' ' | '-', ..] }

spec fn is_new_line(line: Str) -> Bool { line.bytes is [] | [' ' | '+', ..] }

// Each line that begins with a plus is numbered by how many of the new file's lines are above it.
spec fn added_numbers(start: Int, lines: [Str]) -> [Int] {
  last = lines.last() else return []
  above = lines[..lines.size - 1]
  added_numbers(start, above)
    + if last.bytes is ['+', ..] { [start + above.count(is_new_line)] } else { [] }
}
