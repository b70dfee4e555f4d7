// Returns each file with what became of it and its added lines, or else why the diff is refused.
fn summary(text: Str) -> Text {
  diff = parse(text) catch e { return e.name }
  diff.map((path, file) => "{path} {file.change.name} {file.added.keys()}").join("; ")
}

const names = "--- a/x\n+++ b/x\n"

test "an empty diff has no files" { expect summary(each("", "\n", "\u{feff}\r\n")) == "" }

test "added lines go by their new numbers, whatever the context" {
  expect summary("{names}@@ -1,4 +1,5 @@ f()\n a\n-b\n+c\n\n+d\n e\n@@ -9,0 +11 @@\n+f\n")
    == "x changed [2, 4, 11]"
  expect summary("{names}@@ -1 +0,0 @@\n-a") == "x changed []"
  expect summary("{names}@@ -1 +1 @@\n-a\n\\ No newline\n+b\n\\ No newline\n@@ -3 +3 @@\n-c\n+d\n")
    == "x changed [1, 3]"
  expect summary("{names}@@ -1 +1 @@\n-a\n+b\n".replace("\n", "\r\n")) == "x changed [1]"
}

test "a hunk's lines may look like a file's names" {
  expect summary("{names}@@ -2 +2 @@\n--- a/y\n+++ b/y\n@@ -9,0 +10 @@\n+a\n")
    == "x changed [2, 10]"
}

test "files with no hunk are named by their headers, and text around the files is passed over" {
  text = """
    commit 51a81c1
     mode | 0

    diff --git a/b in.png b/b in.png
    deleted file mode 100644
    index daa8f61..0000000
    GIT binary patch
    literal 0
    HcmV?d00001

    diff --git "a/\\303\\251 " "b/\\303\\251 "
    deleted file mode 100644
    diff --git a/mode b/mode
    old mode 100644
    new mode 100755
    diff --git a/long name "b/\\303\\251"
    similarity index 100%
    rename from long name
    rename to "\\303\\251"
    diff --git a/mode b/a copy
    copy from mode
    copy to a copy
    """
  expect summary(text)
    == "b in.png deleted []; é  deleted []; mode no_hunk []; é no_hunk []; a copy no_hunk []"
  expect summary("Subject: x\n---\n{names}@@ -0,0 +1 @@\n+a\n-- \n2.39.5\n") == "x changed [1]"
}

test "a deleted file goes by its old path, and is changed if it's added again" {
  deletion =
    "diff --git a/x b/x\ndeleted file mode 120000\n--- a/x\n+++ /dev/null\n@@ -1 +0,0 @@\n-a\n"
  addition = "diff --git a/x b/x\nnew file mode 100644\n--- /dev/null\n+++ b/x\n@@ -0,0 +1 @@\n+a\n"
  expect summary(deletion) == "x deleted []"
  expect summary(deletion + addition) == "x changed [1]"
}

test unquoted {
  "b/my file.js\t"        => "b/my file.js"
  `"b/caf\303\251.js"`    => "b/café.js"
  `"b/\"x\" \\ y"` + "\t" => `b/"x" \ y`
  `"\a\b\t\n\v\f\r\377"`  => "\u{7}\u{8}\t\n\u{b}\u{c}\r\u{fffd}"
}

test summary {
  "src/cart.js\n"                               => "no_files"
  " src/cart.js | 2 +-\n 1 file changed\n"      => "no_files"
  "@@ -1 +1 @@\n-a\n+b\n"                       => "bad_name"
  "diff --git a/x b/x\n--- a/x\n"               => "bad_name"
  "--- a/x\n+++ \"b/x\n@@ -0,0 +1 @@\n+a\n"     => "bad_name"
  "--- a/x\n+++ \"b/\\q\"\n@@ -0,0 +1 @@\n+a\n" => "bad_name"
  names                                         => "no_hunk_header"
  "{names}@@ -1 +1"                             => "no_hunk_header"
  "{names}@@@ -1 -1 +1 @@@\n"                   => "no_hunk_header"
  "{names}@@ -0,0 +9223372036854775807,2 @@\n+a\n+b\n" => "no_hunk_header"
  "{names}@@ -1,2 +1,2 @@\n a\n"                => "short_hunk"
  "{names}@@ -1,2 +1,2 @@\n a\n@@ -5 +5 @@\n-a\n+b\n" => "short_hunk"
  "{names}@@ -1,2 +1,2 @@\n a\ndiff --git a/y b/y\n" => "short_hunk"
  "{names}@@ -1 +1 @@\n+a\n+b\n-c\n"            => "long_hunk"
  "{names}@@ -0,0 +1 @@\n+a\n+b\n"              => "long_hunk"
}

table Fate | mark: Str {
  kept     | " "
  removed  | "-"
  added    | "+"
}

table Content | text: Str {
  plain       | "a"
  empty       | ""
  old_name    | "-- a/y"
  new_name    | "++ b/y"
  header      | "@@ -1 +1 @@"
  next_file   | "diff --git a/y b/y"
}

// `gap` is how many unchanged lines are left out before the hunk.
data Stretch { gap: u8, lines: List<(Fate, Content)> } where not lines.is_empty()

test "a diff gives back its added lines, and is refused if a hunk loses its end" (
  stretches: List<Stretch>,
) {
  var text = "diff --git a/x b/x\n{names}", old_size = 0, is_added = List<Bool>()
  for stretch in stretches {
    old_size += stretch.gap
    is_added.grow_by(stretch.gap, false)
    old_count = stretch.lines.count(line => line.0 != :added)
    new_count = stretch.lines.count(line => line.0 != :removed)
    text.add("@@ -{old_size + 1},{old_count} +{is_added.size + 1},{new_count} @@\n")
    old_size += old_count
    for (fate, content) in stretch.lines {
      expect parse(text) fails :short_hunk
      expect parse("{text}diff --git a/y b/y\n") fails :short_hunk
      text.add("{fate.mark}{content.text}\n")
      if fate != :removed { is_added.push(fate == :added) }
    }

    added = List.filled_by(is_added.size, at => at + 1).filter(number => is_added[number - 1])
    expect summary(text) == "x changed {added}"
  }
}

test "any text is read or refused" (start: Bool, text: Text) {
  _ = summary(if start { "diff --git {text}" } else { text })
}
