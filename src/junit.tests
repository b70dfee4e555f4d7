import scan
import ./results { NumberedListing, Status }
import ./samples { failed, listed }

fn status_of_case(case: Str) -> Status {
  some([listing]) = read("<testsuite>{case}</testsuite>") else panic("expected one test")
  results.merge_retries([NumberedListing { listing }])[0].status()
}

test status_of_case {
  `<testcase name="a"/>`                                    => :passed
  `<testcase name="a"><system-out><![CDATA[<failure/>]]></system-out></testcase>` => :passed
  `<testcase name="a"><failure/></testcase>`                => :failed
  `<testcase name="a"><error/></testcase>`                  => :failed
  `<testcase name="a"><failure/><rerunFailure/></testcase>` => :failed
  `<testcase name="a"><skipped/><error/></testcase>`        => :failed
  `<testcase name="a" status="fail"/>`                      => :failed
  `<testcase name="a"><flakyFailure><stackTrace>x</stackTrace></flakyFailure></testcase>` => :flaky
  `<testcase name="a"><flakyError/></testcase>`             => :flaky
  `<testcase name="a"><skipped/></testcase>`                => :skipped
  `<testcase name="a"><skipped type="todo"/><failure/></testcase>` => :skipped
  `<testcase name="a" status="notrun"/>`                    => :skipped
  `<testcase name="a" status="run" result="skipped"/>`      => :skipped
}

test "suites nest, and a class adds a level only if it says something new" {
  report = """
    <?xml version="1.0"?>
    <testsuites name="run 42">
      <testsuite name="shop">
        <properties><property name="a" value="b"/></properties>
        <testsuite name="cart">
          <testcase classname="cart" name="a"/>
          <testcase classname="Totals" name="b"><failure message="boom"/></testcase>
        </testsuite>
        <testcase classname="pays" name="shop pays"><skipped message="no bank"/></testcase>
      </testsuite>
      <testcase classname="test" name="top"/>
    </testsuites>
    """
  expect read(report) == [
    listed("shop > cart > a"),
    listed("shop > cart > Totals > b", [failed("boom")]),
    listed("shop > shop pays", [:skipped("no bank")]),
    listed("top"),
  ]
}

test "a test whose title ends in its class stays in that class" {
  expect read(
    `<testsuite name="shop"><testcase classname="cart" name="empties the cart"/></testsuite>`
  ) == [listed("shop > cart > empties the cart")]
}

type Word = cart | tax | the

test "a class is a level whatever the title, unless it's the title that Mocha put after the suite" (
  words: List<Word>,
  class: Word,
) {
  // A title that's just the class is Jest's way of giving no class.
  title = "empties" + words.map(word => " {word.name}").join("")
  suite = each("web shop", "Root Suite.api.web shop")
  report = "<testsuite name='{suite}'><testcase classname='{class.name}' name='{title}'/>"
    + "<testcase classname='{title}' name='api web shop {title}'/></testsuite>"
  expect read(report)
    == [listed("{suite} > {class.name} > {title}"), listed("{suite} > api web shop {title}")]
}

fn name_with(parameter: Str) -> Text {
  some([listing]) = read("<testsuite><testcase name='F/0' value_param='{parameter}'/></testsuite>")
    else panic("expected one test")
  listing.name
}

test name_with {
  "(1, 2)"                         => "F/0[(1, 2)]"
  "0x55d0c0de"                     => "F/0"
  "4-byte object &lt;D0-55 00-00>" => "F/0"
}

test "a failure keeps its type, message and trace, and a test takes its suite's file" {
  report = `<testsuite file="a.js"><testcase name="a">`
    + `<error type="E" message="m"> at f </error></testcase></testsuite>`
  some([listing]) = read(report) else panic("expected one test")
  expect listing.place.file == "a.js"
  expect listing.attempts == [:failed(Failure { kind: "E", message: "m", trace: "at f" })]
}

test "a failure of a whole suite is a setup step" {
  expect read(`<testsuite name="s"><error message="boom"/></testsuite>`)
    == [listed("s > (suite setup)", [failed()])]
  expect read(`<testsuite><testcase classname="s"><error message="boom"/></testcase></testsuite>`)
    == [listed("s > (suite setup)", [failed()])]
  expect read(
    `<testsuite><testcase name="a.b"><error message="collection failure"/></testcase></testsuite>`
  ) == [listed("a.b > (suite setup)", [failed("collection failure")])]
}

test "UTF-16, Latin-1, a byte-order mark and damaged text are all read" {
  report = `<testsuite><testcase name="é"/></testsuite>`
  var utf16: List<u8> = [0xff, 0xfe]
  for unit in report.to_utf16() { utf16.put_le16(unit) }
  expect read(utf16) == [listed("é")]
  expect read("\u{feff}{report}") == [listed("é")]

  odd = concat([`<testsuite><testcase name="`, [0xe9], `"/></testsuite>`])
  expect read(concat([`<?xml version="1.0" encoding="ISO-8859-1"?>`, odd])) == [listed("é")]
  expect read(odd) == [listed("\u{fffd}")]
}

test "UTF-16 is read in the other byte order too" {
  var utf16: List<u8> = [0xfe, 0xff]
  for unit in `<testsuite><testcase name="é"/></testsuite>`.to_utf16() { utf16.put_be16(unit) }
  expect read(utf16) == [listed("é")]
}

test "other XML is told apart from a report that's damaged" {
  expect read("<coverage/>") is none
  expect read("") fails NoXml {}
  expect read("3 tests passed") fails NoXml {}
  expect read(`<testsuite><testcase name="a">`) fails scan.ParseError { .. }
}

test "a report that's cut short anywhere is refused" {
  report = `<?xml version="1.0"?><testsuites><testsuite name="s"><testcase name="a"/>`
    + `<testcase name="b"><failure>x</failure></testcase></testsuite></testsuites>`
  for size in 0..report.size { expect read(report.first_bytes(size)) fails _ }
}

const example: [u8] = embed "../example/yours.xml"

test "a report that's cut short anywhere is refused, and isn't taken for other XML" {
  for size in 0..example.trim_end().size { expect read(example[..size]) fails _ }
}

table Stray | text: Str {
  log_line  | "running 3 tests\n"
  frame     | "at Object.<anonymous> (a.js:1:1)\n"
  other_xml | "<coverage/>"
  opening   | "<report>"
  closing   | "</report>"
  comment   | "<!-- fail 1 -->"
}

test "a report is read whole or refused, whatever surrounds it" (
  before: List<Stray>,
  after: List<Stray>,
) {
  contents = before.map(stray => stray.text).join("")
    + `<testsuite><testcase name="a"><failure message="boom"/></testcase></testsuite>`
    + after.map(stray => stray.text).join("")
  listings = read(contents) catch _ { return }
  expect listings == [listed("a", [failed()])]
}

test "a title keeps the spaces at its ends, and is still known in Jest's and Mocha's class" {
  (class, name) = each((" pays ", " pays "), ("pays ", "shop pays "), ("", " "))
  expect read("<testsuite name='shop'><testcase classname='{class}' name='{name}'/></testsuite>")
    == [listed("shop > {name}")]
}

// An element that a test may be found in. Only some of them are read for the tests that they hold.
table Wrapper | name: Str    | can_hold_tests: Bool {
  suite       | "testsuite"  | true
  suites      | "testsuites" | true
  output      | "system-out" | true
  unknown     | "steps"      | true
  case        | "testcase"   | false
  failure     | "failure"    | false
  error       | "error"      | false
}

test "a test is listed or its report is refused, whatever it's inside" (
  wrappers: List<Wrapper>,
  has_failed: Bool,
) {
  var xml = "<testcase name='a'>{if has_failed { "<failure/>" } else { "" }}</testcase>"
  for wrapper in wrappers { xml = "<{wrapper.name}>{xml}</{wrapper.name}>" }
  report = "<testsuite>{xml}</testsuite>"
  if wrappers.all(wrapper => wrapper.can_hold_tests) {
    expect read(report) is some([listing]) and listing.name == "a"
  } else {
    expect read(report) fails _
  }
}

test "an element's text includes what's nested in it, and nothing after it" {
  var reader = Reader("<a>1<b>2</b><c/><![CDATA[3]]></a>4")
  _ = reader.next()
  expect read_text(edit reader) == "123"
}

test "a test's output may quote a <testcase>" {
  output = each("<![CDATA[<testcase name='b'/>]]>", "&lt;testcase name='b'/>")
  expect read(
    "<testsuite><testcase name='a'><system-out>{output}</system-out></testcase></testsuite>"
  ) == [listed("a")]
}
