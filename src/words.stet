// Splits names and messages into words.

pub fn is_word_byte(byte: u8) -> Bool { byte.is_letter() or byte.is_digit() or byte >= 0x80 }

// Returns the words in lower case, whether they were joined by spaces, punctuation or camelCase.
pub fn words_of(text: Str) -> List<Text> {
  var words = List<Text>(), start = 0
  for at, byte in text.bytes {
    is_separator = not is_word_byte(byte)
    if is_separator or starts_camel_word(text, at) {
      if start < at { words.push(text[start..at].lower_ascii()) }
      start = if is_separator { at + 1 } else { at }
    }
  }

  if start < text.size { words.push(text[start..].lower_ascii()) }
  words
}

// In parseHTTPHeader, words start at both H's.
fn starts_camel_word(text: Str, at: Size) -> Bool {
  text.get(at) is some('A'..='Z')
    and (text.get(at - 1) is not some('A'..='Z') or text.get(at + 1) is some('a'..='z'))
}

test words_of {
  "test_adds two-items" => ["test", "adds", "two", "items"]
  "parseHTTPHeader2"    => ["parse", "http", "header2"]
  "größeÄndern, ok"     => ["größeÄndern", "ok"]
  " _ "                 => []
}
