// What a test's name says about it.
import ./words { Template, template_of, words_of }

// The name of a failure that the runner reports for a whole suite, and not for a test in it.
pub const suite_setup_name = "(suite setup)"

// Runners report a failed setup step as a test whose name has just these words.
const setup_names = Set.of(
  [
    "setup",
    "set up",
    "set up class",
    "set up module",
    "set up before class",
    "setup class",
    "setup module",
    "setup method",
    "setup suite",
    "suite setup",
    "one time set up",
    "class initialize",
    "before",
    "before all",
    "before each",
    "before class",
    "before method",
    "before suite",
    "before all hook",
    "before each hook",
    "class method",
    "initialization error",
    "build failed",
  ].map(name => "{name}")
)

// Those names as runners write them. Plain words are left out, since any test may be called those.
const exact_setup_names: List<Text> = [
  suite_setup_name,
  "setUp",
  "SetUp",
  "setUpClass",
  "setUpModule",
  "setUpBeforeClass",
  "setup_class",
  "setup_module",
  "setup_method",
  "SetupSuite",
  "suiteSetup",
  "OneTimeSetUp",
  "ClassInitialize",
  "beforeAll",
  "beforeEach",
  "beforeClass",
  "beforeMethod",
  "beforeSuite",
  "BeforeSuite",
  "[BeforeSuite]",
  "classMethod",
  "initializationError",
  "[build failed]",
  "TestMain",
]

// Mocha puts the suite's title before these, and the test's after them.
const mocha_setup_hooks: List<Text> = [`"before all" hook`, `"before each" hook`]

// This is a generous guess, which takes an ordinary test called "::before" for a step.
pub fn is_setup_step(name: Str) -> Bool {
  if mocha_setup_hooks.any(hook => name.contains(hook)) { return true }

  // Go's TestMain is one, but Python's test_main is an ordinary test. A blank name may be a whole
  // suite's failure.
  name.trim() is "TestMain" | "" or setup_names.has(words_of(name).join(" "))
}

// Returns whether it's a whole suite's failure, or is named exactly as a runner writes a step.
pub fn is_surely_setup_step(name: Str, suites: [Text]) -> Bool {
  exact_setup_names.has(name) or mocha_setup_hooks.any(hook => is_mocha_hook(hook, name, suites))
}

// Mocha may go on to give the hook's own name, or the test or suite that it ran for.
fn is_mocha_hook(hook: Str, name: Str, suites: [Text]) -> Bool {
  (start, some(rest)) = name.cut_text(hook) else return false
  gives_title = (rest.starts_with(` for "`) or rest.starts_with(` in "`)) and rest.ends_with(`"`)
  (start.is_empty() or gives_suite(start, suites))
    and (rest.is_empty() or rest.starts_with(": ") or gives_title)
}

// Returns whether it's what Mocha puts before a title in this suite. The suite's own name may lack
// those around it, or join them another way, so only the endings are compared.
fn gives_suite(start: Str, suites: [Text]) -> Bool {
  suite = suites.last() else return false
  last = start.words().last() else return false
  start == "{start.trim()} "
    and suite.ends_with(last)
    and words_of(start).last() == words_of(suite).last()
}

const teardown_names = Set.of(
  [
    "teardown",
    "tear down",
    "tear down class",
    "tear down module",
    "tear down after class",
    "teardown class",
    "teardown module",
    "teardown method",
    "tear down suite",
    "teardown suite",
    "suite teardown",
    "one time tear down",
    "cleanup",
    "class cleanup",
    "defer cleanup",
    "after",
    "after all",
    "after each",
    "after class",
    "after method",
    "after suite",
    "synchronized after suite",
    "report after suite",
    "after all hook",
    "after each hook",
    "execution error",
  ].map(name => "{name}")
)

// This is generous too, since a teardown that's taken for a test could make a false fix.
pub fn is_teardown(name: Str) -> Bool {
  if name.contains(`"after all" hook`) or name.contains(`"after each" hook`) { return true }

  // unittest may put the class after the name, in parentheses.
  [name, name.cut('(').0].any(part => teardown_names.has(words_of(part).join(" ")))
}

// Splits a name such as `adds[2-3]` or `parses "a,b"` into what all its cases share, and this
// case's parameters.
pub fn split_parameters(name: Str) -> Template {
  if is_setup_step(name) { return Template { pattern: name.trim(), values: [] } }
  template = template_of(name, "")
  Template { ..template, pattern: template.pattern.words().list().join(" ") }
}

pub fn parameter_words(name: Str) -> Set<Text> {
  Set.of(words_of(split_parameters(name).values.join(" ")))
}

const filler_words = Set.of(words_of("test tests spec it should a an the is with when that"))

// Returns the words that say what a test checks, so that a change of style or tense keeps them.
pub fn key_words(name: Str) -> List<Text> {
  words_of(name)
    .filter(word => not filler_words.has(word))
    .map(word => if word.size > 3 { "{word.trim_suffix("s")}" } else { word })
}

test key_words {
  "test_add_item"      => ["add", "item"]
  "it adds the items"  => ["add", "item"]
  "shouldNotAddAnItem" => ["not", "add", "item"]
}

test is_setup_step {
  "(suite setup)"                           => true
  "setUpClass"                              => true
  "[BeforeSuite]"                           => true
  "initializationError"                     => true
  `orders "before each" hook for "creates"` => true
  " TestMain"                               => true
  " "                                       => true
  "test_main"                               => false
  "test_setup_wizard"                       => false
  `orders "after all" hook`                 => false
}

test is_surely_setup_step {
  `"before all" hook in "{root}"`, []             => true
  `api orders "before each" hook: seeds for "saves"`, ["Root Suite.api.orders"] => true
  `"before each" hook for every test`, ["orders"] => false
  `calls a "before all" hook`, ["mocha"]          => false
}

test "a name that's surely a setup step's can block tests" {
  expect exact_setup_names.filter(name => not is_setup_step(name)) == []
}

test is_teardown {
  "(afterAll)"                       => true
  "tearDownModule (shop.db)"         => true
  `orders "after each" hook: closes` => true
  "test_cleanup"                     => false
  "closes after all are done"        => false
}

test split_parameters {
  "test_add[2-3]" => Template { pattern: "test_add", values: ["2-3"] }
  "add(int)[1]"   => Template { pattern: "add", values: ["int", "1"] }
  `pads "a" to 3` => Template { pattern: "pads to", values: ["a", "3"] }
  "(suite setup)" => Template { pattern: "(suite setup)", values: [] }
}
