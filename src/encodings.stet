// Turns the bytes of a report or a diff into text.

// Bytes that aren't valid are replaced, since runners copy them from a test's output.
pub fn decode(contents: [u8]) -> Text {
  if contents.starts_with([0xff, 0xfe]) {  // PowerShell's `>` writes UTF-16.
    return Text.from_utf16(contents[2..].chunks(2).filter_map(unit => unit.le16(0)))
  }

  if contents.starts_with([0xfe, 0xff]) {
    return Text.from_utf16(contents[2..].chunks(2).filter_map(unit => unit.be16(0)))
  }

  declaration = contents.cut('>').0.lower_ascii()
  if declaration.contains("iso-8859-1") and declaration.starts_with("<?xml") {
    return Text.from_latin1(contents)
  }

  contents.utf8_lossy()
}
