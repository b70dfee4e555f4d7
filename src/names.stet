// Finds a test's parameters and key words in its name, so that it can be followed when that
// changes.
import ./step_names
import ./words { Template, template_of, words_of }

// Splits a name such as `adds[2-3]` or `parses "a,b"` into what all its cases share, and this
// case's parameters.
pub fn split_parameters(name: Str) -> Template {
  if step_names.may_be_setup_step(name) { return Template { pattern: name.trim(), values: [] } }
  template = template_of(name, "")
  Template { ..template, pattern: template.pattern.words().list().join(" ") }
}

pub fn parameter_words(name: Str) -> Set<Text> {
  Set.of(words_of(split_parameters(name).values.join(" ")))
}

const filler_words = Set.of(words_of("test tests spec it should a an the is with when that"))

// Returns the words that say what a test checks, so that a change of style or tense keeps them.
pub fn key_words(name: Str) -> List<Text> {
  words_of(name)
    .filter(word => not filler_words.has(word))
    .map(word => if word.size > 3 { "{word.trim_suffix("s")}" } else { word })
}

test key_words {
  "test_add_item"      => ["add", "item"]
  "it adds the items"  => ["add", "item"]
  "shouldNotAddAnItem" => ["not", "add", "item"]
}

test split_parameters {
  "test_add[2-3]" => Template { pattern: "test_add", values: ["2-3"] }
  "add(int)[1]"   => Template { pattern: "add", values: ["int", "1"] }
  `pads "a" to 3` => Template { pattern: "pads to", values: ["a", "3"] }
  "(suite setup)" => Template { pattern: "(suite setup)", values: [] }
}
