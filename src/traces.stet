// Reads the frames of a failure's trace, for two purposes. `innermost_file` says where a test
// failed, so that bare assertions can be grouped, and `frames_of` gives the lines to look for in a
// diff. Both read a line by `frame_line`. They differ in these ways:
// - Java's packages. A file has its package as its folders, which tells two ApiTest.java apart. A
//   frame has only the file's name, since it's fitted to a diff's real folders.
// - "Caused by". A file comes from the exception that gave the message, which is the innermost one.
//   Frames come from all of them, since your line may be in a wrapper.
// - Line numbers. A file needs none, but a frame with none can't be found in a diff, and is left
//   out.
// - Python's order. For a file, a trace is Python's only if it ends in a .py file, so one that ends
//   in a template gives its outermost file. README.md lists that as a limit. For frames, any Python
//   frame will do.
import ./paths { slashes }
import ./results { Failure }
import ./scrubbing
import ./words { digits }

const library_marks: List<Text> = [
  "node_modules",
  "node:",
  "site-packages",
  "/lib/python",
  "/gems/",
  "/vendor/",
  "at java.",
  "at jdk.",
  "at sun.",
  "at kotlin.",
  "at scala.",
  "at org.junit.",
  "at junit.",
  "at org.testng.",
  "at org.assertj.",
  "at org.hamcrest.",
  "at org.mockito.",
  "at org.springframework.",
]

const python_frame_start = "File \""
const gradle_frame_start = "at app//"
const jvm_extensions: List<Text> = [".java", ".kt", ".scala", ".groovy"]

const location_ends = ascii_set(" \t()")

// Removes colors, and the name of the class loader that Gradle puts before a frame.
pub fn plain_text(written: Str) -> Text {
  text = scrubbing.without_colors(written)
  if not text.contains(gradle_frame_start) { return text }
  nonblank_lines(text)
    .map(line => if line.strip_prefix(gradle_frame_start) is some(frame) {
      "at {frame}"
    } else {
      "{line}"
    })
    .join("\n")
}

pub fn nonblank_lines(text: Str) -> List<Str> {
  text.lines().map(line => line.trim()).filter(line => not line.is_empty())
}

// A line of a trace that names a file.
data FrameLine { text: Str, path: Text, number: Int? }

// Returns as much of a path as one exception's lines give, or an empty text.
pub fn innermost_file(lines: [Str]) -> Text {
  found = lines.filter_map(line => frame_line(line))

  // Python lists the innermost call last, and other languages list it first.
  if found.last()?.file() is some(last) and last.ends_with(".py") { return last }
  found.first()?.file() else ""
}

// Python's file ends at the first quote, whether or not a line number follows.
fn FrameLine.file(self) -> Text {
  if @text.starts_with(python_frame_start) { return @path.cut('"').0 }
  package_folders(@text, @path) + @path
}

// A Java frame gives only its file's name, but the package shows the folders. They're shop/cart/ in
// "at shop.cart.Totals.add(Totals.java:3)".
fn package_folders(line: Str, name: Str) -> Text {
  if not jvm_extensions.any(extension => name.ends_with(extension)) { return "" }
  (start, some(_)) = line.trim_prefix("at ").cut_last_text("({name}:") else return ""
  method = start.cut_last('/').1 else start  // Its module may come first.
  (package, some(_)) = method.cut_last('.').0.cut_last('.') else return ""
  "{package.replace(".", "/")}/"
}

pub data Frame { path: Text, line: Int }

// Returns the frames that aren't a library's, from the innermost to the outermost.
pub fn frames_of(failure: Failure) -> List<Frame> {
  trace = plain_text(failure.trace)
  lines = nonblank_lines(trace)
  var frames = List<Frame>()
  for exception in reverse lines.split_where(line => line.starts_with("Caused by")) {
    frames += frames_of_exception(exception)
  }

  frames
}

fn frames_of_exception(lines: [Str]) -> List<Frame> {
  var frames = List<Frame>(), has_python = false, ends_with_at = false
  for line in lines {
    found = frame_line(line) else continue
    number = found.number else continue
    if line.starts_with(python_frame_start) or found.path.ends_with(".py") { has_python = true }
    ends_with_at = line.starts_with("at ")
    frames.push(Frame { path: found.path, line: number })
  }

  // Python's last frame may be in a template or in Cython. Another language's message may quote a
  // Python trace above its own frames.
  if has_python and not ends_with_at { frames.reverse() }
  frames
}

// Returns none if the line isn't a stack frame, or is in a library.
fn frame_line(line: Str) -> FrameLine? {
  if library_marks.any(mark => line.contains(mark)) { return none }
  if line.strip_prefix(python_frame_start) is some(rest) {
    (path, position) = rest.cut_text("\", line ")
    return FrameLine { text: line, path, number: leading_number(position else "") }
  }

  location = try location_in(line)
  position = try paths.file_name(location).cut(':').1
  before = if line.starts_with("at ") { line.cut_last_text(location).0 } else { "" }
  path = start_of_path(before) + location.trim_suffix(":{position}")

  // Node gives a module's URL.
  decoded = if path.starts_with("file://") { path.percent_decode() } else { none }
  FrameLine { text: line, path: decoded else path, number: leading_number(position) }
}

// Returns the word of a frame that gives its location.
fn location_in(line: Str) -> Str? {
  parts = line.split_in(location_ends)
  candidates = if line.starts_with("at ") { parts[..] } else { parts.first_items(1) }
  try candidates.last_where(part => is_location(part))
}

// Returns whether it's a location such as src/cart.js:12:5.
pub fn is_location(word: Str) -> Bool {
  (file, some(position)) = paths.file_name(word).cut(':') else return false
  has_extension = file.cut_last('.').1?.get(0) is some('a'..='z')
  has_extension and not file.has(' ') and position.get(0) is some('0'..='9')
}

fn leading_number(text: Str) -> Int? { text[..text.bytes.skip(0, digits)].parse_digits(10) }

// A path with a space or a parenthesis begins before its location's word, and "src/my cart.js"
// mustn't be taken for "cart.js". It begins after a parenthesis that's still open, or else at the
// first word with a slash.
fn start_of_path(before: Str) -> Str {
  var depth = 0
  for at, byte in reverse before.bytes {
    if byte == '(' and depth == 0 { return before[at + 1..] }
    if byte == '(' { depth -= 1 } else if byte == ')' { depth += 1 }
  }

  slash = before.find_in(slashes) else return ""
  before[(before[..slash].find_last(' ') else -1) + 1..]
}
