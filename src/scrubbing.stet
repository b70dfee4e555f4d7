// Strips the details that change from run to run out of a failure's message.
import scan
import ./paths
import ./words { digits, is_word_byte }

const token_ends = ascii_set(" \t\r\n\"'`()[]\{}<>,;=")
const trailing_marks = ascii_set(".:!?")
const hex_bytes = ascii_set("0123456789abcdefABCDEF")
const color_code_bytes = ascii_set("0123456789;[")
const uuid_shape = "xxxxxxxx-xxxx-xxxx-xxxx-xxxxxxxxxxxx"
const number_joiners: List<Text> = [".", ":", "-", "+", "/"]
const temp_folders: List<Text> = ["/tmp/", "/var/folders/", "\\Temp\\", "/_temp/"]

// A number after one of these words says what went wrong, so it stays.
const code_words: List<Text> = [
  "http", "status", "statuscode", "status_code", "code", "exitcode", "exit_code", "errno", "error",
  "signal", "sqlstate",
]

const quotes = ascii_set("\"'`")

const date_separators = ascii_set(" ,")

const calendar_words = Set.of(
  (
    "Monday Tuesday Wednesday Thursday Friday Saturday Sunday January February March April May June"
      + " July August September October November December AM PM"
  ).words()
    .list()
    .flat_map(word => ["{word}", "{word.first_bytes(3)}"])
)

// Replaces numbers, times, ids, addresses and temporary paths with placeholders such as <n>.
pub fn scrub(message: Str) -> Text {
  var input = scan.new(message), scrubbed = "", follows_code_word = false
  while not input.is_at_end() {
    gap = input.eat_while(token_ends)
    scrubbed.add(gap)
    written = input.eat_until_one_of(token_ends)
    token = written.trim_end_chars(trailing_marks)
    if follows_code_word and token.size <= 5 and token.parse_digits(10) is not none {
      scrubbed.add(token)
    } else if calendar_words.has(token) and is_within_date(scrubbed, input.rest) {
      scrubbed.add("<date>")
    } else {
      scrubbed.add(scrub_token(token))
    }

    scrubbed.add(written[token.size..])
    follows_code_word = code_words.has(token.lower_ascii())

    // In "status": 404, the colon would be a token between the word and its number.
    quote = gap.last_bytes(1)
    if follows_code_word and quote.find_in(quotes) is not none and input.eat("{quote}:") {
      scrubbed.add("{quote}:")
    }
  }

  scrubbed.words().list().join(" ")
}

// April may be somebody's name, so it takes a number or more of a date beside it.
fn is_within_date(scrubbed_before: Str, after: Str) -> Bool {
  var input = scan.new(after)
  input.skip_while(date_separators)
  next = input.eat_chars_while(is_word_char)
  scrubbed_before.ends_with("<n> ") or next.get(0) is some('0'..='9') or calendar_words.has(next)
}

// Replaces each of these that stands as a whole word in a message.
pub fn hide_parameters(message: Str, parameters: Set<Text>) -> Text {
  var input = scan.new(message), hidden = ""
  while not input.is_at_end() {
    hidden.add(input.eat_chars_while(char => not is_word_char(char)))
    word = input.eat_chars_while(is_word_char)
    is_placeholder = hidden.ends_with("<")
    hidden.add(
      if parameters.has(word.lower_ascii()) and not is_placeholder { "<parameter>" } else { word }
    )
  }

  hidden
}

const path_ends = ascii_set(" \t\r\n\"'`()[]\{}<>,;=:")

// Cuts each absolute path whose last name has an extension down to that name, which is the same in
// any checkout. One without an extension is likelier to be a route, such as /cart/items.
pub fn without_folders(message: Str, keeps_temp_paths: Bool) -> Text {
  var input = scan.new(message), shortened = ""
  while not input.is_at_end() {
    gap = input.eat_while(path_ends)
    start = input.offset()
    is_file_url = input.eat("///")
    has_drive = starts_with_drive(input.rest) and input.eat(input.rest.first_bytes(2))
    _ = input.eat_until_one_of(path_ends)
    token = input.text_since(start)
    is_cut = (is_file_url or has_drive or starts_at_root(gap, token))
      and has_extension(paths.file_name(token))
      and not (keeps_temp_paths and is_temp_path(token))
    shortened.add(gap)
    shortened.add(if is_cut { paths.file_name(token) } else { token })
  }

  shortened
}

fn starts_with_drive(text: Str) -> Bool {
  text.bytes is [letter, ':', '/' | '\\', ..] and letter.is_letter()
}

// A slash may also start a URL's host, or go on from a bracket as in app/[id]/page.js.
fn starts_at_root(gap: Str, token: Str) -> Bool {
  token.starts_with("/")
    and not token.starts_with("//")
    and gap.bytes.last() is not some(')' | ']' | '}')
}

fn has_extension(name: Str) -> Bool {
  (stem, some(extension)) = name.trim_end_chars(trailing_marks).cut_last('.') else return false
  not stem.is_empty() and extension.get(0) is some(byte) and is_word_byte(byte)
}

fn is_temp_path(token: Str) -> Bool { temp_folders.any(folder => token.contains(folder)) }

fn scrub_token(token: Str) -> Text {
  if is_temp_path(token) { return "<temp path>" }
  var input = scan.new(token), scrubbed = ""
  if token.starts_with("-") and token.get(1) is some('0'..='9') { _ = input.eat("-") }
  while not input.is_at_end() {
    scrubbed.add(input.eat_chars_while(char => not is_word_char(char)))
    if starts_with_uuid(input.rest) {
      _ = input.eat(input.rest.first_bytes(uuid_shape.size))
      scrubbed.add("<id>")
    } else {
      follows_at_sign = scrubbed.ends_with("@")
      add_word(edit scrubbed, input.eat_chars_while(is_word_char), follows_at_sign)
    }
  }

  scrubbed
}

fn is_word_char(char: Char) -> Bool { Int(char) >= 0x80 or is_word_byte(u8(Int(char))) }

fn starts_with_uuid(text: Str) -> Bool {
  if text.size < uuid_shape.size { return false }
  for at, mark in uuid_shape.bytes {
    fits = if mark == '-' { text[at] == '-' } else { hex_bytes.has(text[at]) }
    if not fits { return false }
  }

  true
}

fn add_word(edit scrubbed: Text, word: Str, follows_at_sign: Bool) {
  is_hex = word.size >= 6 and word.bytes.all(byte => hex_bytes.has(byte))
  is_hash = is_hex and (follows_at_sign or word.find_in(digits) is not none)
  if word.get(0) is some('0'..='9') or is_hash or is_random(word) {
    // A date, a decimal or an IP address becomes one placeholder, however many parts it has.
    if number_joiners.any(joiner => scrubbed.ends_with("<n>{joiner}")) {
      _ = scrubbed.pop()
    } else {
      scrubbed.add("<n>")
    }
  } else {
    stem = word.trim_end_chars(digits)

    // Digits after capitals are an error's code, as in TS2345. Others count things, as in user17.
    is_counted = stem.size < word.size and stem.upper_ascii() != stem
    scrubbed.add(if is_counted { "{stem}<n>" } else { word })
  }
}

// Generated tokens have digits scattered through them, which names seldom do.
fn is_random(word: Str) -> Bool {
  word.size >= 8 and word.split_in(digits).count(letters => not letters.is_empty()) >= 3
}

// Removes the escape sequences that color a terminal's text. XML can't hold the escape character,
// so some runners write it as #x1B.
pub fn without_colors(text: Str) -> Text {
  plain_escapes = text.replace("#x1B[", "\u{1b}[")
  var input = scan.new(plain_escapes), plain = ""
  loop {
    plain.add(input.eat_until('\u{1b}'))
    if not input.eat("\u{1b}") { return plain }
    input.skip_while(color_code_bytes)
    _ = input.eat("m")
  }
}
