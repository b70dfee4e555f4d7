// Reads the names that Mocha writes. It puts a test's or a hook's suites before its title, as in
// `orders "before each" hook for "saves"`.
import ./words { words_of }

const setup_hooks: List<Text> = [`"before all" hook`, `"before each" hook`]
const teardown_hooks: List<Text> = [`"after all" hook`, `"after each" hook`]

pub fn mentions_setup_hook(name: Str) -> Bool { setup_hooks.any(hook => name.contains(hook)) }

pub fn mentions_teardown_hook(name: Str) -> Bool { teardown_hooks.any(hook => name.contains(hook)) }

// Mocha may go on to give the hook's own name, or the test or suite that it ran for.
pub fn is_surely_setup_hook(name: Str, suites: [Text]) -> Bool {
  setup_hooks.any(hook => {
    (start, some(rest)) = name.cut_text(hook) else return false
    gives_title = (rest.starts_with(` for "`) or rest.starts_with(` in "`)) and rest.ends_with(`"`)
    (start.is_empty() or surely_gives_suite(start, suites))
      and (rest.is_empty() or rest.starts_with(": ") or gives_title)
  })
}

pub fn may_be_title_after_suite(title: Str, name: Str, suites: [Text]) -> Bool {
  name.strip_suffix(" {title}") is some(start) and may_give_suite(start, suites)
}

// Returns whether the start of a name may be what Mocha puts before a title in this suite. The
// suite's own name may lack those around it, or join them another way, so only the last words are
// compared. A loose guess will do, since it only decides whether a class adds a level to a test's
// path.
fn may_give_suite(start: Str, suites: [Text]) -> Bool {
  suites.last() is some(suite) and words_of(start).last() == words_of(suite).last()
}

// This guess can make a hook "Fixed", so the capitals and punctuation have to match too, and there
// has to be just the one space that Mocha writes.
fn surely_gives_suite(start: Str, suites: [Text]) -> Bool {
  (some(suite), some(last)) = (suites.last(), start.words().last()) else return false
  start == "{start.trim()} " and suite.ends_with(last) and may_give_suite(start, suites)
}
