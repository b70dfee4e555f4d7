// What a test's name says about it.
import ./words { Template, template_of, words_of }

// Runners report a failed setup step as a test with one of these names.
const setup_names = Set.of(
  [
    "setup",
    "set up",
    "set up class",
    "set up module",
    "set up before class",
    "setup class",
    "setup module",
    "setup method",
    "setup suite",
    "suite setup",
    "one time set up",
    "class initialize",
    "before",
    "before all",
    "before each",
    "before class",
    "before method",
    "before suite",
    "before all hook",
    "before each hook",
    "class method",
    "initialization error",
    "build failed",
  ].map(name => "{name}")
)

pub fn is_setup_step(name: Str) -> Bool {
  // Mocha puts the suite's title before these, and the test's after them.
  if name.contains(`"before all" hook`) or name.contains(`"before each" hook`) { return true }

  // Go's TestMain is one, but Python's test_main is an ordinary test. A blank name may be a whole
  // suite's failure.
  name.trim() is "TestMain" | "" or setup_names.has(words_of(name).join(" "))
}

// Splits a name such as `adds[2-3]` or `parses "a,b"` into what all its cases share, and this
// case's parameters.
pub fn split_parameters(name: Str) -> Template {
  if is_setup_step(name) { return Template { pattern: name.trim(), values: [] } }
  template = template_of(name, "")
  Template { ..template, pattern: template.pattern.words().list().join(" ") }
}

pub fn parameter_words(name: Str) -> Set<Text> {
  Set.of(words_of(split_parameters(name).values.join(" ")))
}

const filler_words = Set.of(words_of("test tests spec it should a an the is with when that"))

// Returns the words that say what a test checks, so that a change of style or tense keeps them.
pub fn key_words(name: Str) -> List<Text> {
  words_of(name)
    .filter(word => not filler_words.has(word))
    .map(word => if word.size > 3 { "{word.trim_suffix("s")}" } else { word })
}

test key_words {
  "test_add_item"      => ["add", "item"]
  "it adds the items"  => ["add", "item"]
  "shouldNotAddAnItem" => ["not", "add", "item"]
}

test is_setup_step {
  "(suite setup)"                           => true
  "setUpClass"                              => true
  "[BeforeSuite]"                           => true
  "initializationError"                     => true
  `orders "before each" hook for "creates"` => true
  " TestMain"                               => true
  " "                                       => true
  "test_main"                               => false
  "test_setup_wizard"                       => false
  `orders "after all" hook`                 => false
}

test split_parameters {
  "test_add[2-3]" => Template { pattern: "test_add", values: ["2-3"] }
  "add(int)[1]"   => Template { pattern: "add", values: ["int", "1"] }
  `pads "a" to 3` => Template { pattern: "pads to", values: ["a", "3"] }
  "(suite setup)" => Template { pattern: "(suite setup)", values: [] }
}
