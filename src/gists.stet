// Finds the line that says what went wrong in a failure, in each runner's way of writing one.
import ./results { Failure }
import ./traces { innermost_file, is_location, nonblank_lines, plain_text }
import ./words { is_word_byte, template_of }

// `kind` has no package, and `file` is as much of a path as the trace gives. Any may be empty.
pub data Gist { kind: Text = "", line: Text = "", file: Text = "" }

const success_statuses: List<Int> = [200, 201, 202, 204]

// An assertion's values are this near its top. GoogleTest's can be the furthest down.
const assertion_line_count = 5

pub fn gist_of(failure: Failure) -> Gist {
  trace = plain_text(failure.trace)
  lines = nonblank_lines(trace)

  // Different wrappers often hold the same exception, so the innermost one is the cause.
  if lines.find_last_where(line => line.starts_with("Caused by: ")) is some(at) {
    return split_kind("", lines[at].trim_prefix("Caused by: "), innermost_file(lines[at..]))
  }

  // Node's message only says that a hook failed, and its trace says why.
  if failure.kind == "hookFailed"
      and lines.find_where(line => line.starts_with("cause: ")) is some(at) {
    return split_kind("", lines[at].trim_prefix("cause: "), innermost_file(lines[at..]))
  }

  message = plain_text(failure.message)
  said = without_heading(nonblank_lines(message))
  if said == ["collection failure"] and pytest_error(lines) is some(error) {
    return split_kind(failure.kind, error, innermost_file(lines))
  }

  // Go's reporters give every failure the message "Failed".
  line = if said.is_empty() or said == ["Failed"] { line_of_trace(lines) } else { opening(said) }
  split_kind(failure.kind, line, innermost_file(lines))
}

// GoogleTest begins with a line that only says where, and FAIL() adds one that only says "Failed".
fn without_heading(take lines: List<Str>) -> List<Str> {
  [first, _, ..] = lines else return lines
  says_where = not first.has(' ') and is_location(first)
  if not says_where and first != "unknown file" { return lines }
  lines.remove_range(0, if lines is [_, "Failed", _, ..] { 2 } else { 1 })
  lines
}

// pytest marks each line of an exception with an E. This returns the last that names its kind.
fn pytest_error(lines: [Str]) -> Text? {
  marked = lines.filter_map(line => line.strip_prefix("E ")?.trim())
  try marked.last_where(line => is_kind(line.cut(':').0))
}

// Go's testify gives the location after "Error Trace:", and then what went wrong after "Error:".
fn testify_error(lines: [Str]) -> Text? {
  start = try lines.find_where(line => line.starts_with("Error Trace:"))
  at = start + (try lines[start..].find_where(line => line.starts_with("Error:")))
  opening(lines[at..]).trim_prefix("Error:").trim()
}

// Returns the first line, along with the next if the first only introduces it. If the lines below
// it give two HTTP statuses, it goes on to those.
fn opening(lines: [Str]) -> Text {
  first = lines.first() else return ""
  if lines.first_items(assertion_line_count).find_last_where(is_compared_number) is some(at) {
    numbers = lines[..at + 1].filter(is_compared_number)
    if compares_http_statuses(numbers.join(" ")) { return lines[..at + 1].join(" ") }
  }

  if first.ends_with(":") { lines.first_items(2).join(" ") } else { first }
}

// A line such as "Received: 500", or just "500".
fn is_compared_number(line: Str) -> Bool { (line.cut_text(": ").1 else line).to_int() is not none }

// One broken route gives "expected 200 but was 500" in many suites, so those numbers are the cause.
pub fn compares_http_statuses(line: Str) -> Bool {
  [first, second] =
    template_of(line, "").values.filter_map(value => value.to_int()) else return false
  is_error = [first, second].any(value => value is 400..=431 | 500..=504)
  is_error and (success_statuses.has(first) or success_statuses.has(second))
}

fn line_of_trace(lines: [Str]) -> Text {
  if lines is [first, .., last] and first.starts_with("Traceback") { return last }
  if testify_error(lines) is some(error) { return error }
  start = lines.find_where(line => not line.starts_with("=== ") and not line.starts_with("--- "))
    else return ""
  if lines[start].cut_text(": ") is (location, some(rest)) and is_location(location) { return rest }

  opening(without_heading(lines[start..]))
}

// A line such as "java.io.IOException: closed" names its own kind.
fn split_kind(kind: Str, line: Str, file: Str) -> Gist {
  (first, rest) = line.cut(':')
  if is_kind(first) {
    return Gist { kind: unqualified(first), line: (rest else "").trim(), file }
  }

  Gist { kind: unqualified(kind), line, file }
}

fn is_kind(name: Str) -> Bool {
  ["Error", "Exception"].any(suffix => name.ends_with(suffix))
    and name.bytes.all(byte => is_word_byte(byte) or "._$".has(byte))
}

fn unqualified(name: Str) -> Str { name.cut_last('.').1 else name }
