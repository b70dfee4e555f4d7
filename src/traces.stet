// Finds the line that says what went wrong in a failure, and where it went wrong.
import ./results { Failure }
import ./scrubbing
import ./words { is_word_byte, template_of }

// `kind` has no package, and `file` is as much of a path as the trace gives. Any may be empty.
pub data Gist { kind: Text = "", line: Text = "", file: Text = "" }

pub data Frame { path: Text, line: Int }

const library_marks: List<Text> = [
  "node_modules",
  "node:",
  "site-packages",
  "/lib/python",
  "/gems/",
  "/vendor/",
  "at java.",
  "at jdk.",
  "at sun.",
  "at kotlin.",
  "at scala.",
  "at org.junit.",
  "at junit.",
  "at org.testng.",
  "at org.assertj.",
  "at org.hamcrest.",
  "at org.mockito.",
  "at org.springframework.",
]

const gradle_frame_start = "at app//"
const jvm_extensions: List<Text> = [".java", ".kt", ".scala", ".groovy"]

const success_statuses: List<Int> = [200, 201, 202, 204]

// An assertion's values are this near its top. GoogleTest's can be the furthest down.
const assertion_line_count = 5

const location_ends = ascii_set(" \t()")
const slashes = ascii_set("/\\")
const digits = ascii_set("0123456789")

pub fn gist_of(failure: Failure) -> Gist {
  trace = plain_text(failure.trace)
  lines = nonblank_lines(trace)

  // Different wrappers often hold the same exception, so the innermost one is the cause.
  if lines.find_last_where(line => line.starts_with("Caused by: ")) is some(at) {
    return split_kind("", lines[at].trim_prefix("Caused by: "), innermost_file(lines[at..]))
  }

  // Node's message only says that a hook failed, and its trace says why.
  if failure.kind == "hookFailed"
      and lines.find_where(line => line.starts_with("cause: ")) is some(at) {
    return split_kind("", lines[at].trim_prefix("cause: "), innermost_file(lines[at..]))
  }

  message = plain_text(failure.message)
  said = without_heading(nonblank_lines(message))
  if said == ["collection failure"] and pytest_error(lines) is some(error) {
    return split_kind(failure.kind, error, innermost_file(lines))
  }

  // Go's reporters give every failure the message "Failed".
  line = if said.is_empty() or said == ["Failed"] { line_of_trace(lines) } else { opening(said) }
  split_kind(failure.kind, line, innermost_file(lines))
}

// Removes colors, and the name of the class loader that Gradle puts before a frame.
fn plain_text(written: Str) -> Text {
  text = scrubbing.without_colors(written)
  if not text.contains(gradle_frame_start) { return text }
  nonblank_lines(text)
    .map(line => if line.strip_prefix(gradle_frame_start) is some(frame) {
      "at {frame}"
    } else {
      "{line}"
    })
    .join("\n")
}

fn nonblank_lines(text: Str) -> List<Str> {
  text.lines().map(line => line.trim()).filter(line => not line.is_empty())
}

// GoogleTest begins with a line that only says where, and FAIL() adds one that only says "Failed".
fn without_heading(take lines: List<Str>) -> List<Str> {
  [first, _, ..] = lines else return lines
  is_location = not first.has(' ') and file_of_location(first) is not none
  if not is_location and first != "unknown file" { return lines }
  lines.remove_range(0, if lines is [_, "Failed", _, ..] { 2 } else { 1 })
  lines
}

// pytest marks each line of an exception with an E. This returns the last that names its kind.
fn pytest_error(lines: [Str]) -> Text? {
  marked = lines.filter_map(line => line.strip_prefix("E ")?.trim())
  try marked.last_where(line => is_kind(line.cut(':').0))
}

// Go's testify gives the location after "Error Trace:", and then what went wrong after "Error:".
fn testify_error(lines: [Str]) -> Text? {
  start = try lines.find_where(line => line.starts_with("Error Trace:"))
  at = start + (try lines[start..].find_where(line => line.starts_with("Error:")))
  opening(lines[at..]).trim_prefix("Error:").trim()
}

// Returns the first line, along with the next if the first only introduces it. If the lines below
// it give two HTTP statuses, it goes on to those.
fn opening(lines: [Str]) -> Text {
  first = lines.first() else return ""
  if lines.first_items(assertion_line_count).find_last_where(is_compared_number) is some(at) {
    numbers = lines[..at + 1].filter(is_compared_number)
    if compares_http_statuses(numbers.join(" ")) { return lines[..at + 1].join(" ") }
  }

  if first.ends_with(":") { lines.first_items(2).join(" ") } else { first }
}

// A line such as "Received: 500", or just "500".
fn is_compared_number(line: Str) -> Bool { (line.cut_text(": ").1 else line).to_int() is not none }

// One broken route gives "expected 200 but was 500" in many suites, so those numbers are the cause.
pub fn compares_http_statuses(line: Str) -> Bool {
  [first, second] =
    template_of(line, "").values.filter_map(value => value.to_int()) else return false
  is_error = [first, second].any(value => value is 400..=431 | 500..=504)
  is_error and (success_statuses.has(first) or success_statuses.has(second))
}

fn line_of_trace(lines: [Str]) -> Text {
  if lines is [first, .., last] and first.starts_with("Traceback") { return last }
  if testify_error(lines) is some(error) { return error }
  start = lines.find_where(line => not line.starts_with("=== ") and not line.starts_with("--- "))
    else return ""
  if lines[start].cut_text(": ") is (location, some(rest))
      and file_of_location(location) is not none {
    return rest
  }

  opening(without_heading(lines[start..]))
}

// A line such as "java.io.IOException: closed" names its own kind.
fn split_kind(kind: Str, line: Str, file: Str) -> Gist {
  (first, rest) = line.cut(':')
  if is_kind(first) {
    return Gist { kind: unqualified(first), line: (rest else "").trim(), file }
  }

  Gist { kind: unqualified(kind), line, file }
}

fn is_kind(name: Str) -> Bool {
  ["Error", "Exception"].any(suffix => name.ends_with(suffix))
    and name.bytes.all(byte => is_word_byte(byte) or "._$".has(byte))
}

fn unqualified(name: Str) -> Str { name.cut_last('.').1 else name }

// Python lists the innermost call last, and other languages list it first.
fn innermost_file(lines: [Str]) -> Text {
  files = lines.filter_map(line => file_of_frame(line))
  if files.last() is some(last) and last.ends_with(".py") { return last }
  files.first() else ""
}

// Returns none if the line isn't a stack frame, or is in a library.
fn file_of_frame(line: Str) -> Text? {
  if is_in_library(line) { return none }
  if line.strip_prefix("File \"") is some(rest) { return rest.cut('"').0 }
  path = try path_at(try location_in(line), line)
  package_folders(line, path) + path
}

// A Java frame gives only its file's name, but the package shows the folders. They're shop/cart/ in
// "at shop.cart.Totals.add(Totals.java:3)".
fn package_folders(line: Str, name: Str) -> Text {
  if not jvm_extensions.any(extension => name.ends_with(extension)) { return "" }
  (start, some(_)) = line.trim_prefix("at ").cut_last_text("({name}:") else return ""
  method = start.cut_last('/').1 else start  // Its module may come first.
  (package, some(_)) = method.cut_last('.').0.cut_last('.') else return ""
  "{package.replace(".", "/")}/"
}

fn is_in_library(line: Str) -> Bool { library_marks.any(mark => line.contains(mark)) }

// Returns the word of a frame that gives its location.
fn location_in(line: Str) -> Str? {
  parts = line.split_in(location_ends)
  candidates = if line.starts_with("at ") { parts[..] } else { parts.first_items(1) }
  try candidates.last_where(part => file_of_location(part) is not none)
}

// Reads a location such as src/cart.js:12:5.
fn file_of_location(location: Str) -> Text? {
  (file, some(position)) = results.file_name(location).cut(':') else return none
  has_extension = file.cut_last('.').1?.get(0) is some('a'..='z')
  if has_extension and not file.has(' ') and position.get(0) is some('0'..='9') {
    file
  } else {
    none
  }
}

// Returns the frames that aren't a library's, from the innermost to the outermost.
pub fn frames_of(failure: Failure) -> List<Frame> {
  trace = plain_text(failure.trace)
  lines = nonblank_lines(trace)
  var frames = List<Frame>()
  for exception in reverse lines.split_where(line => line.starts_with("Caused by")) {
    frames += frames_of_exception(exception)
  }

  frames
}

fn frames_of_exception(lines: [Str]) -> List<Frame> {
  var frames = List<Frame>(), has_python = false, ends_with_at = false
  for line in lines {
    frame = frame_of(line) else continue
    if line.starts_with("File \"") or frame.path.ends_with(".py") { has_python = true }
    ends_with_at = line.starts_with("at ")
    frames.push(frame)
  }

  // Python's last frame may be in a template or in Cython. Another language's message may quote a
  // Python trace above its own frames.
  if has_python and not ends_with_at { frames.reverse() }
  frames
}

fn frame_of(line: Str) -> Frame? {
  if is_in_library(line) { return none }
  if line.strip_prefix("File \"") is some(rest) {
    (path, some(position)) = rest.cut_text("\", line ") else return none
    return Frame { path, line: try leading_number(position) }
  }

  location = try location_in(line)
  position = try position_of(location)
  Frame { path: try path_at(location, line), line: try leading_number(position) }
}

fn position_of(location: Str) -> Str? { results.file_name(location).cut(':').1 }

// Returns the whole path of a location that's in this line.
fn path_at(location: Str, line: Str) -> Text? {
  position = try position_of(location)
  before = if line.starts_with("at ") { line.cut_last_text(location).0 } else { "" }
  path = start_of_path(before) + location.trim_suffix(":{position}")

  // Node gives a module's URL.
  decoded = if path.starts_with("file://") { path.percent_decode() } else { none }
  decoded else path
}

fn leading_number(text: Str) -> Int? { text[..text.bytes.skip(0, digits)].parse_digits(10) }

// A path with a space or a parenthesis begins before its location's word, and "src/my cart.js"
// mustn't be taken for "cart.js". It begins after a parenthesis that's still open, or else at the
// first word with a slash.
fn start_of_path(before: Str) -> Str {
  var depth = 0
  for at, byte in reverse before.bytes {
    if byte == '(' and depth == 0 { return before[at + 1..] }
    if byte == '(' { depth -= 1 } else if byte == ')' { depth += 1 }
  }

  slash = before.find_in(slashes) else return ""
  before[(before[..slash].find_last(' ') else -1) + 1..]
}
