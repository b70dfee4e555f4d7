// Splits names and messages into words.

pub const digits = ascii_set("0123456789")

pub fn is_word_byte(byte: u8) -> Bool { byte.is_letter() or byte.is_digit() or byte >= 0x80 }

// Returns the words in lower case, whether they were joined by spaces, punctuation or camelCase.
pub fn words_of(text: Str) -> List<Text> {
  var words = List<Text>(), start = 0
  for at, byte in text.bytes {
    is_separator = not is_word_byte(byte)
    if is_separator or starts_camel_word(text, at) {
      if start < at { words.push(text[start..at].lower_ascii()) }
      start = if is_separator { at + 1 } else { at }
    }
  }

  if start < text.size { words.push(text[start..].lower_ascii()) }
  words
}

// In parseHTTPHeader, words start at both H's.
fn starts_camel_word(text: Str, at: Size) -> Bool {
  text.get(at) is some('A'..='Z')
    and (text.get(at - 1) is not some('A'..='Z') or text.get(at + 1) is some('a'..='z'))
}

// A text with its values taken out. Those are its numbers, and what's in quotes or brackets.
pub data Template { pattern: Text, values: List<Text> }

// Each value is replaced by `placeholder`, and listed without its quotes or brackets.
pub fn template_of(text: Str, placeholder: Str) -> Template {
  var template = Template { pattern: "", values: [] }, copied = 0, at = 0
  while at < text.size {
    end = value_end(text, at) else {
      at += 1
      continue
    }

    template.pattern.add("{text[copied..at]}{placeholder}")
    template.values.push(text[at..end].trim_chars(enclosing_marks))
    copied = end
    at = end
  }

  template.pattern.add(text[copied..])
  template
}

const enclosing_marks = ascii_set("\"'`()[]\{}<>")

// Returns where the value that starts at `at` ends, if one starts there.
fn value_end(text: Str, at: Size) -> Size? {
  follows_word = text.get(at - 1) is some(byte) and is_word_byte(byte)
  match text[at] {
    '(' => bracket_end(text, at, ')')
    '[' => bracket_end(text, at, ']')
    '{' => bracket_end(text, at, '}')
    '<' if text.get(at + 1) != ' ' => bracket_end(text, at, '>')
    '"' | '\'' | '`' if not follows_word => at + 2 + (try text.bytes[at + 1..].find(text[at]))
    '0'..='9' if not follows_word => text.bytes.skip(at, digits)
    else => none
  }
}

// A bracket that's never closed runs to the end, since runners cut long names short.
fn bracket_end(text: Str, start: Size, closer: u8) -> Size {
  var depth = 0
  for at in start..text.size {
    if text[at] == text[start] { depth += 1 }
    if text[at] == closer { depth -= 1 }
    if depth == 0 { return at + 1 }
  }

  text.size
}

test template_of {
  "f[a[0]-é] of 12", "_" => Template { pattern: "f_ of _", values: ["a[0]-é", "12"] }
  "can't see 'it's", "_" => Template { pattern: "can't see _s", values: ["it"] }
  "utf8 < \"x (cut", "_" => Template { pattern: "utf8 < \"x _", values: ["cut"] }
}

test words_of {
  "test_adds two-items" => ["test", "adds", "two", "items"]
  "parseHTTPHeader2"    => ["parse", "http", "header2"]
  "größeÄndern, ok"     => ["größeÄndern", "ok"]
  " _ "                 => []
}
