// Knows setup steps and teardowns by their names, since runners list them as if they were tests.
import ./mocha
import ./words { words_of }

// The name of a failure that the runner reports for a whole suite, and not for a test in it.
pub const suite_setup_name = "(suite setup)"

// Runners report a failed setup step as a test whose name has just these words.
const setup_names = Set.of(
  [
    "setup",
    "set up",
    "set up class",
    "set up module",
    "set up before class",
    "setup class",
    "setup module",
    "setup method",
    "setup suite",
    "suite setup",
    "one time set up",
    "class initialize",
    "before",
    "before all",
    "before each",
    "before class",
    "before method",
    "before suite",
    "before all hook",
    "before each hook",
    "class method",
    "initialization error",
    "build failed",
  ].map(name => "{name}")
)

// Those names as runners write them. Plain words are left out, since any test may be called those.
const exact_setup_names: List<Text> = [
  suite_setup_name,
  "setUp",
  "SetUp",
  "setUpClass",
  "setUpModule",
  "setUpBeforeClass",
  "setup_class",
  "setup_module",
  "setup_method",
  "SetupSuite",
  "suiteSetup",
  "OneTimeSetUp",
  "ClassInitialize",
  "beforeAll",
  "beforeEach",
  "beforeClass",
  "beforeMethod",
  "beforeSuite",
  "BeforeSuite",
  "[BeforeSuite]",
  "classMethod",
  "initializationError",
  "[build failed]",
  "TestMain",
]

// This is a generous guess, which takes an ordinary test called "::before" for a step.
pub fn may_be_setup_step(name: Str) -> Bool {
  if mocha.mentions_setup_hook(name) { return true }

  // Go's TestMain is one, but Python's test_main is an ordinary test. A blank name may be a whole
  // suite's failure.
  name.trim() is "TestMain" | "" or setup_names.has(words_of(name).join(" "))
}

// Returns whether it's a whole suite's failure, or is named exactly as a runner writes a step.
pub fn is_surely_setup_step(name: Str, suites: [Text]) -> Bool {
  exact_setup_names.has(name) or mocha.is_surely_setup_hook(name, suites)
}

const teardown_names = Set.of(
  [
    "teardown",
    "tear down",
    "tear down class",
    "tear down module",
    "tear down after class",
    "teardown class",
    "teardown module",
    "teardown method",
    "tear down suite",
    "teardown suite",
    "suite teardown",
    "one time tear down",
    "cleanup",
    "class cleanup",
    "defer cleanup",
    "after",
    "after all",
    "after each",
    "after class",
    "after method",
    "after suite",
    "synchronized after suite",
    "report after suite",
    "after all hook",
    "after each hook",
    "execution error",
  ].map(name => "{name}")
)

// This is generous too, since a teardown that's taken for a test could make a false fix.
pub fn may_be_teardown(name: Str) -> Bool {
  if mocha.mentions_teardown_hook(name) { return true }

  // unittest may put the class after the name, in parentheses.
  [name, name.cut('(').0].any(part => teardown_names.has(words_of(part).join(" ")))
}

test may_be_setup_step {
  "(suite setup)"                           => true
  "setUpClass"                              => true
  "[BeforeSuite]"                           => true
  "initializationError"                     => true
  `orders "before each" hook for "creates"` => true
  " TestMain"                               => true
  " "                                       => true
  "test_main"                               => false
  "test_setup_wizard"                       => false
  `orders "after all" hook`                 => false
}

test is_surely_setup_step {
  `"before all" hook in "{root}"`, []             => true
  `api orders "before each" hook: seeds for "saves"`, ["Root Suite.api.orders"] => true
  `"before each" hook for every test`, ["orders"] => false
  `calls a "before all" hook`, ["mocha"]          => false
}

test "a name that's surely a setup step's can block tests" {
  expect exact_setup_names.filter(name => not may_be_setup_step(name)) == []
}

test may_be_teardown {
  "(afterAll)"                       => true
  "tearDownModule (shop.db)"         => true
  `orders "after each" hook: closes` => true
  "test_cleanup"                     => false
  "closes after all are done"        => false
}
