// Reads JUnit XML. It has no standard, so this accepts the common runners' dialects.
import ./encodings
import ./mocha
import ./results { Attempt, Failure, Listing, Place, Report }
import ./step_names { suite_setup_name }
import ./xml_reader { Reader, Tag }

// Returns what the report lists, or none if it's some other kind of XML.
pub fn read(contents: [u8]) -> Report? {
  // A report is only accepted if the XML reader got to its end, and found no fault on the way.
  claim if succeeds { Reader.next never failed }
  claim if succeeds and result is not none { last Reader.next returned none }

  text = encodings.decode(contents)
  var reader = Reader(text), listings = Report()
  var places = List<Place>()  // There's one for each element that's open.
  var has_root = false, counts_failure = false, has_failing_todo = false
  while reader.next() is some(event) {
    match event {
      :open(tag) => {
        is_suite = tag.name == "testsuite" or tag.name == "testsuites"
        if places.is_empty() and not is_suite {
          if text.contains("<testcase") { fail StrayElement {} }
          return none
        }

        has_root = true
        if is_suite and suite_counts_failure(tag) { counts_failure = true }
        place = places.last() else Place { suites: [] }
        match tag.name {
          "testcase" => listings.push(read_case(edit reader, tag, place, edit has_failing_todo))
          "failure" | "error" => {
            failure = read_failure(edit reader, tag)
            listings.push(Listing { place, name: suite_setup_name, attempts: [:failed(failure)] })
          }
          "testsuite" => places.push(inside(place, tag.attribute("name"), tag.attribute("file")))
          else => places.push(place)
        }
      }
      :close => _ = places.pop()
      :text(_) => {}
    }
  }

  if not has_root { fail NoXml {} }
  if reader.comments.any(comment => comment_counts_failure(comment)) { counts_failure = true }
  if counts_failure and not has_failing_todo and not listings.any(listing => listing.has_failed()) {
    listings.push(unlisted_failure())
  }

  listings
}

fn suite_counts_failure(suite: Tag) -> Bool {
  is_above_zero(suite.attribute("failures")) or is_above_zero(suite.attribute("errors"))
}

// Node gives its totals in comments, such as <!-- fail 1 -->.
fn comment_counts_failure(comment: Str) -> Bool {
  comment.words().list() is ["fail", count] and is_above_zero(count)
}

// It isn't parsed, so that no number is too large.
fn is_above_zero(count: Str) -> Bool {
  digits = count.trim().bytes
  digits.all(digit => digit.is_digit()) and digits.any(digit => digit != '0')
}

fn unlisted_failure() -> Listing {
  Listing {
    place: Place { suites: [] },
    name: results.unlisted_failure_name,
    attempts: [:failed(Failure { message: "the report counts a failure that it doesn't list" })],
  }
}

// The file has no element at all, as when a runner dies before it writes its report.
pub type NoXml {}

NoXml is Shown {
  fn text(self) -> LogLine { "the file is empty, or isn't XML" }
}

// The file has tests, so passing it over as other XML could hide a failure.
pub type StrayElement {}

StrayElement is Shown {
  fn text(self) -> LogLine {
    "it has tests, but also XML that's outside <testsuite> and <testsuites>"
  }
}

// Such a test wouldn't be listed, so its failure would be missed.
pub type NestedCase {}

NestedCase is Shown {
  fn text(self) -> LogLine { "it has a <testcase> inside another, or inside a failure" }
}

// Many runners repeat the suite's name as each test's class, which adds no level.
fn inside(outer: Place, suite: Str, file: Str) -> Place {
  var place = outer
  name = suite.trim()
  if not name.is_empty() and place.suites.last() != name { place.suites.push(name) }
  if not file.is_empty() { place.file = file }
  place
}

fn read_case(edit reader: Reader, tag: Tag, suite: Place, edit has_failing_todo: Bool) -> Listing {
  title = tag.attribute("name")  // Two tests' titles may differ only in the spaces at their ends.
  name = title.trim()
  class = tag.attribute("classname").trim()
  attempts = read_attempts(edit reader, tag, edit has_failing_todo)

  // pytest gives the name of the module that it couldn't import, in place of a test's.
  if attempts is [:failed(failure)] and failure.message == "collection failure" {
    module = if class.is_empty() { "{name}" } else { "{class}.{name}" }
    return Listing { place: inside(suite, module, ""), name: suite_setup_name, attempts }
  }

  // Jest and Mocha give the test's own title as its class, and Node always gives "test".
  is_filler =
    name == class or mocha.may_be_title_after_suite(class, name, suite.suites) or class == "test"
  full_name = with_parameters(title, tag)
  Listing {
    place: inside(suite, if is_filler { "" } else { class }, tag.attribute("file")),
    name: if title.is_empty() { suite_setup_name } else { full_name },
    attempts,
    has_added_parameter: full_name != title,
  }
}

// GoogleTest prints a pointer or an object as it is in memory, which differs from run to run.
const memory_marks: List<Text> = ["0x", " pointing to ", "-byte object <"]

// GoogleTest only numbers its cases, so without this a replaced parameter would keep its name.
fn with_parameters(name: Str, case: Tag) -> Text {
  var full_name = "{name}"
  for parameter in [case.attribute("type_param"), case.attribute("value_param")] {
    if parameter.is_empty() or memory_marks.any(mark => parameter.contains(mark)) { continue }
    full_name.add("[{parameter}]")
  }

  full_name
}

// Reads to the end of a <testcase>. Maven lists a test's retries inside that one element.
fn read_attempts(edit reader: Reader, case: Tag, edit has_failing_todo: Bool) -> List<Attempt> {
  var attempts = List<Attempt>(), has_verdict = false, is_todo = false
  while reader.next() is some(event) and event is not :close {
    :open(tag) = event else continue
    match tag.name {
      "failure" | "error" | "rerunFailure" | "rerunError" => {
        attempts.push(:failed(read_failure(edit reader, tag)))
        has_verdict = true
      }
      "flakyFailure" | "flakyError" | "rerun" => {
        attempts.push(:failed(read_failure(edit reader, tag)))
      }
      "skipped" => {
        details = read_text(edit reader)
        attempts.push(:skipped("{tag.attribute("message")}\n{details.trim()}".trim()))
        has_verdict = true
        if tag.attribute("type") == "todo" { is_todo = true }
      }
      "testcase" => fail NestedCase {}
      else => _ = read_text(edit reader)
    }
  }

  // Node runs a test that's marked "todo". Its failure fails nothing, but is in its suite's total.
  if is_todo {
    if attempts.any(attempt => attempt is :failed(_)) { has_failing_todo = true }
    return [:skipped("todo")]
  }

  if not has_verdict { attempts.push(attempt_from_attributes(case)) }
  attempts
}

// GoogleTest, CTest and Ginkgo may say what happened in an attribute alone.
fn attempt_from_attributes(case: Tag) -> Attempt {
  for word in [case.attribute("status").lower_ascii(), case.attribute("result").lower_ascii()] {
    match word {
      "fail" | "failed" | "failure" | "error" | "panicked" | "timedout" =>
        return :failed(Failure {})
      "skip" | "skipped" | "notrun" | "disabled" | "ignored" | "pending" | "suppressed" => {
        return :skipped(word)
      }
      else => {}
    }
  }

  :passed
}

fn read_failure(edit reader: Reader, tag: Tag) -> Failure {
  trace = read_text(edit reader)
  Failure { kind: tag.attribute("type"), message: tag.attribute("message"), trace: trace.trim() }
}

// Reads to the end of the element that was just opened, and returns all the text inside it.
fn read_text(edit reader: Reader) -> Text {
  var text = "", depth = 1
  while depth > 0 {
    match reader.next() else panic("the text can't end inside an element") {
      :open(tag) if tag.name == "testcase" => fail NestedCase {}
      :open(_) => depth += 1
      :close => depth -= 1
      :text(piece) => text.add(piece)
    }
  }

  text
}
