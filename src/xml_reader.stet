// Reads the XML that test runners write, one event at a time. It's strict about tags, so that a
// report that was cut short is refused. It's lenient about text, since runners copy control
// characters and stray ampersands from a test's output.
import scan

pub data Tag { name: Text, attributes: List<(Text, Text)> }

// An empty element such as <a/> gives an `open` and then a `close`.
pub type Event = open(Tag) | close | text(Text)

pub type Reader {
  input: scan.Scanner,
  open_names: List<Text> = [],
  owes_close: Bool = false,
  pub readonly comments: List<Text> = [],  // Those that it has passed so far.
}

const name_ends = ascii_set(" \t\r\n<>/=\"'&")
const entity_bytes = ascii_set_where(c => c is 'a'..='z' | 'A'..='Z' | '0'..='9' | '#')

pub fn Reader.new(text: Str) -> Reader { Reader { input: scan.new(text) } }

// Returns an empty text if the tag has no such attribute.
pub fn Tag.attribute(self, name: Str) -> Str {
  for (key, value) in @attributes {
    if key == name { return value }
  }

  ""
}

// Returns none once the text has ended, with every element closed.
pub fn Reader.next(edit self) -> Event? {
  claim if succeeds and result is none { @input.is_at_end() and @open_names.is_empty() }

  if replace(edit @owes_close, false) { return :close }
  while not @input.is_at_end() {
    if @input.eat("<!--") {
      @comments.push(read_through(edit @input, "-->"))
    } else if @input.eat("<?") {
      _ = read_through(edit @input, "?>")
    } else if @input.eat("<!DOCTYPE") {
      if read_through(edit @input, ">").has('[') {
        fail @input.error("a DOCTYPE's own declarations aren't supported")
      }
    } else if @input.eat("<![CDATA[") {
      return :text(read_through(edit @input, "]]>"))
    } else if @input.eat("</") {
      @read_closing_tag()
      return :close
    } else if @input.eat("<") {
      return :open(@read_opening_tag())
    } else {
      return :text(unescape(@input.eat_until('<')))
    }
  }

  if @open_names.last() is some(name) { fail @input.error("the file ends inside <{name}>") }
  none
}

fn Reader.read_opening_tag(edit self) -> Tag {
  var tag = Tag { name: read_name(edit @input), attributes: [] }
  loop {
    if @input.eat_token("/>") {
      @owes_close = true
      return tag
    }

    if @input.eat_token(">") {
      @open_names.push(tag.name)
      return tag
    }

    key = read_name(edit @input)
    @input.expect_token("=")
    quote = if @input.eat_token("\"") {
      "\""
    } else if @input.eat_token("'") {
      "'"
    } else {
      fail @input.error("expected a value in quotes")
    }

    tag.attributes.push((key, unescape(read_through(edit @input, quote))))
  }
}

fn Reader.read_closing_tag(edit self) {
  name = read_name(edit @input)
  @input.expect_token(">")
  expected = @open_names.pop() else fail @input.error("</{name}> closes nothing")
  if name != expected {
    fail @input.error("expected </{expected}>, but found </{name}>")
  }
}

fn read_name(edit input: scan.Scanner) -> Text {
  name = input.eat_until_one_of(name_ends)
  if input.is_at_end() { fail input.error("the file ends inside a tag") }
  if name.is_empty() { fail input.error("expected a name") }
  name
}

// Consumes everything up to and including `end`, and returns what came before it.
fn read_through(edit input: scan.Scanner, end: Str) -> Text {
  contents = input.eat_until_text(end)
  if not input.eat(end) { fail input.error("the file ends before a closing {end}") }
  contents
}

// An entity that isn't known is kept as it was written.
fn unescape(raw: Str) -> Text {
  var text = "", input = scan.new(raw)
  loop {
    text.add(input.eat_until('&'))
    if not input.eat("&") { return text }
    name = input.eat_while(entity_bytes)
    if entity(name) is some(char) and input.eat(";") {
      text.push_char(char)
    } else {
      text.add("&{name}")
    }
  }
}

fn entity(name: Str) -> Char? {
  if name.strip_prefix("#x") is some(hex) { return Char.of(try u32.of(try hex.parse_digits(16))) }
  if name.strip_prefix("#") is some(code) { return Char.of(try u32.of(try code.parse_digits(10))) }
  match name {
    "lt" => '<'
    "gt" => '>'
    "amp" => '&'
    "quot" => '"'
    "apos" => '\''
    else => none
  }
}
