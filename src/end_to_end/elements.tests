// Writes the elements of a JUnit report.

// A whole report.
pub fn testsuites(contents: Str) -> Text { "<testsuites>{contents}</testsuites>" }

pub fn testsuite(name: Str, contents: [Text], file: Str = "") -> Text {
  "<testsuite name='{name}'{file_attribute(file)}>{contents.join("")}</testsuite>"
}

// `path` is the title, after any suites to put around it, as in "shop > cart > adds".
pub fn testcase(path: Str, body: Str = "", file: Str = "") -> Text {
  var names = path.split_text(" > ").map(part => "{part}")
  title = names.pop() else panic("a split has at least one part")
  var xml = "<testcase name='{title}'{file_attribute(file)}>{body}</testcase>"
  for suite in reverse names { xml = testsuite(suite, [xml]) }

  xml
}

fn file_attribute(file: Str) -> Text {
  if file.is_empty() { "" } else { " file='{file}'" }
}

// One test, as it's listed when it passes and when it fails.
pub const accepts = `<testcase name="accepts"/>`
pub const rejects = `<testcase name="accepts"><failure message="no such field"/></testcase>`

// GoogleTest names a case by its position, and gives its parameter in an attribute.
pub fn divides(position: Int, attribute: Str, parameter: Str, body: Str = "") -> Text {
  "<testcase name='Divides/{position}' {attribute}='{parameter}'>{body}</testcase>"
}
