// Decides which failures are likely to have the same cause.
import ./gists { Gist }
import ./names
import ./paths
import ./results { Failure, Place, Test }
import ./scrubbing
import ./words { template_of, words_of }

// Failures with equal causes are grouped. There's only a `scope` if the message says too little by
// itself, as "expected 3 but was 4" does.
pub data Cause { kind: Text, message: Text, scope: Scope? = none }

// Where a test failed: in the file that its trace gives, or else somewhere in its own suite.
pub type Scope = file(path: Text) | file_in_suite(name: Text, suites: List<Text>) | suite(Place)

pub fn Scope.short_name(self) -> Text {
  match self {
    :file(path) => paths.file_name(path)
    :file_in_suite(name, _) => name
    :suite(place) => place.suites.join(" > ")
  }
}

fn scope_of(test: Test, path: Str) -> Scope {
  if path.is_empty() { return :suite(test.place) }

  // Go's log gives only a file's name, which other packages may have too. A package is a suite.
  if path.ends_with(".go") and path == paths.file_name(path) {
    return :file_in_suite(path, test.place.suites)
  }

  :file(path)
}

const assertion_words = Set.of(words_of("assert assertion expect expected"))

// A message that has only these words says nothing about what went wrong.
const empty_words = Set.of(
  words_of(
    "assert assertion expect expected expecting actual received got want but was is are be to in not"
      + " and of equal equals equality eq strict strictly deep deeply object match same these value"
      + " values left right true false truthy falsy null none nil undefined failed failure"
  )
)

// An assertion library's message that begins like this goes on to say only what it compared.
const bare_openings: List<Text> = [
  "expect(",
  "Expected equality of these values:",
  "Value of: ",
  "Not equal:",
  "Should be ",
  "An error is expected but got nil",
]

pub fn cause_of(test: Test, failure: Failure) -> Cause { cause_in(test, gists.gist_of(failure)) }

fn cause_in(test: Test, gist: Gist) -> Cause {
  scrubbed = scrubbing.scrub(gist.line)
  if not says_little(scrubbed) { return Cause { kind: gist.kind, message: scrubbed } }

  if gists.compares_http_statuses(gist.line) {
    return Cause { kind: gist.kind, message: gist.line }
  }

  Cause {
    kind: gist.kind,
    message: template_of(scrubbed, "<value>").pattern,
    scope: scope_of(test, gist.file),
  }
}

// What's quoted in an assertion is only the data that it compared. In another message, such as
// KeyError: 'price', it's what went wrong.
fn says_little(message: Str) -> Bool {
  if bare_openings.any(opening => message.starts_with(opening)) { return true }
  template = template_of(message, " ")

  // Scrubbing only leaves a number that says what went wrong, as in `expected "status": 404`.
  if template.values.any(value => value.parse_digits(10) is not none) { return false }
  words = words_of(template.pattern)
  words.all(word => empty_words.has(word))
    and (words.any(word => assertion_words.has(word)) or template.values.all(value => value == "n"))
}

// A message often repeats the case's own parameters, as in "no rate for EUR" from converts[EUR].
pub fn Cause.without_parameters(take self, test: Test) -> Cause {
  Cause { ..self, message: scrubbing.hide_parameters(@message, names.parameter_words(test.name)) }
}

// A retry may trip over what the first attempt left behind, so the first failure is the one to use.
pub fn first_failure(test: Test) -> Failure {
  for attempt in test.attempts {
    if attempt is :failed(failure) { return failure }
  }

  panic("only a test that failed has a cause")
}

// Scopes aren't compared, since they change when a test or its code is moved.
pub fn fails_the_same_way(main: Test, yours: Test) -> Bool {
  now = gists.gist_of(first_failure(yours))
  main.attempts.any(attempt => {
    :failed(failure) = attempt else return false
    before = gists.gist_of(failure)

    // A temporary path may be a scratch file with a random name, or a file in a checkout.
    before.kind == now.kind and [true, false].any(keeps_temp_paths => {
      compared_message(main, before, keeps_temp_paths)
        == compared_message(yours, now, keeps_temp_paths)
    })
  })
}

fn compared_message(test: Test, gist: Gist, keeps_temp_paths: Bool) -> Text {
  cause_in(test, Gist {
    ..gist,
    line: scrubbing.without_folders(gist.line, keeps_temp_paths),
  }).message
}
