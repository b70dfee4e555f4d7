// Reads the frames of a failure's trace.
import ./results { Failure }
import ./scrubbing

pub data Frame { path: Text, line: Int }

const library_marks: List<Text> = [
  "node_modules",
  "node:",
  "site-packages",
  "/lib/python",
  "/gems/",
  "/vendor/",
  "at java.",
  "at jdk.",
  "at sun.",
  "at kotlin.",
  "at scala.",
  "at org.junit.",
  "at junit.",
  "at org.testng.",
  "at org.assertj.",
  "at org.hamcrest.",
  "at org.mockito.",
  "at org.springframework.",
]

const gradle_frame_start = "at app//"
const jvm_extensions: List<Text> = [".java", ".kt", ".scala", ".groovy"]

const location_ends = ascii_set(" \t()")
const slashes = ascii_set("/\\")
const digits = ascii_set("0123456789")

// Removes colors, and the name of the class loader that Gradle puts before a frame.
pub fn plain_text(written: Str) -> Text {
  text = scrubbing.without_colors(written)
  if not text.contains(gradle_frame_start) { return text }
  nonblank_lines(text)
    .map(line => if line.strip_prefix(gradle_frame_start) is some(frame) {
      "at {frame}"
    } else {
      "{line}"
    })
    .join("\n")
}

pub fn nonblank_lines(text: Str) -> List<Str> {
  text.lines().map(line => line.trim()).filter(line => not line.is_empty())
}

// Python lists the innermost call last, and other languages list it first.
pub fn innermost_file(lines: [Str]) -> Text {
  files = lines.filter_map(line => file_of_frame(line))
  if files.last() is some(last) and last.ends_with(".py") { return last }
  files.first() else ""
}

// Returns none if the line isn't a stack frame, or is in a library.
fn file_of_frame(line: Str) -> Text? {
  if is_in_library(line) { return none }
  if line.strip_prefix("File \"") is some(rest) { return rest.cut('"').0 }
  path = try path_at(try location_in(line), line)
  package_folders(line, path) + path
}

// A Java frame gives only its file's name, but the package shows the folders. They're shop/cart/ in
// "at shop.cart.Totals.add(Totals.java:3)".
fn package_folders(line: Str, name: Str) -> Text {
  if not jvm_extensions.any(extension => name.ends_with(extension)) { return "" }
  (start, some(_)) = line.trim_prefix("at ").cut_last_text("({name}:") else return ""
  method = start.cut_last('/').1 else start  // Its module may come first.
  (package, some(_)) = method.cut_last('.').0.cut_last('.') else return ""
  "{package.replace(".", "/")}/"
}

fn is_in_library(line: Str) -> Bool { library_marks.any(mark => line.contains(mark)) }

// Returns the word of a frame that gives its location.
fn location_in(line: Str) -> Str? {
  parts = line.split_in(location_ends)
  candidates = if line.starts_with("at ") { parts[..] } else { parts.first_items(1) }
  try candidates.last_where(part => is_location(part))
}

// Returns whether it's a location such as src/cart.js:12:5.
pub fn is_location(word: Str) -> Bool {
  (file, some(position)) = results.file_name(word).cut(':') else return false
  has_extension = file.cut_last('.').1?.get(0) is some('a'..='z')
  has_extension and not file.has(' ') and position.get(0) is some('0'..='9')
}

// Returns the frames that aren't a library's, from the innermost to the outermost.
pub fn frames_of(failure: Failure) -> List<Frame> {
  trace = plain_text(failure.trace)
  lines = nonblank_lines(trace)
  var frames = List<Frame>()
  for exception in reverse lines.split_where(line => line.starts_with("Caused by")) {
    frames += frames_of_exception(exception)
  }

  frames
}

fn frames_of_exception(lines: [Str]) -> List<Frame> {
  var frames = List<Frame>(), has_python = false, ends_with_at = false
  for line in lines {
    frame = frame_of(line) else continue
    if line.starts_with("File \"") or frame.path.ends_with(".py") { has_python = true }
    ends_with_at = line.starts_with("at ")
    frames.push(frame)
  }

  // Python's last frame may be in a template or in Cython. Another language's message may quote a
  // Python trace above its own frames.
  if has_python and not ends_with_at { frames.reverse() }
  frames
}

fn frame_of(line: Str) -> Frame? {
  if is_in_library(line) { return none }
  if line.strip_prefix("File \"") is some(rest) {
    (path, some(position)) = rest.cut_text("\", line ") else return none
    return Frame { path, line: try leading_number(position) }
  }

  location = try location_in(line)
  position = try position_of(location)
  Frame { path: try path_at(location, line), line: try leading_number(position) }
}

fn position_of(location: Str) -> Str? { results.file_name(location).cut(':').1 }

// Returns the whole path of a location that's in this line.
fn path_at(location: Str, line: Str) -> Text? {
  position = try position_of(location)
  before = if line.starts_with("at ") { line.cut_last_text(location).0 } else { "" }
  path = start_of_path(before) + location.trim_suffix(":{position}")

  // Node gives a module's URL.
  decoded = if path.starts_with("file://") { path.percent_decode() } else { none }
  decoded else path
}

fn leading_number(text: Str) -> Int? { text[..text.bytes.skip(0, digits)].parse_digits(10) }

// A path with a space or a parenthesis begins before its location's word, and "src/my cart.js"
// mustn't be taken for "cart.js". It begins after a parenthesis that's still open, or else at the
// first word with a slash.
fn start_of_path(before: Str) -> Str {
  var depth = 0
  for at, byte in reverse before.bytes {
    if byte == '(' and depth == 0 { return before[at + 1..] }
    if byte == '(' { depth -= 1 } else if byte == ')' { depth += 1 }
  }

  slash = before.find_in(slashes) else return ""
  before[(before[..slash].find_last(' ') else -1) + 1..]
}
