// Works out which of your tests is which of main's. It pairs suites first, then the families of
// tests in them, and then each family's cases. At each level, surer evidence goes first. The
// first test with a shared name stands for its namesakes, which then pair by their numbers.
import ./matching { Matching }
import ./names
import ./results { Place, Test }

// The tests in a suite whose names differ only in their parameters. Most have just one case.
data Family { suite: Size, pattern: Text, cases: List<Size> }

data Suite { place: Place, families: List<Size> }

// One build's tests, arranged for pairing. `later_namesakes` has each shared name's #2, #3 and so
// on, which are in no family.
data Layout {
  suites: List<Suite> = [],
  families: List<Family> = [],
  later_namesakes: Map<(Place, Text), List<Size>> = Map(),
}

fn Layout.new(tests: [Test]) -> Layout {
  var layout = Layout {}
  var suite_positions = Map<Place, Size>(), family_positions = Map<(Size, Text), Size>()
  for position, test in tests {
    if test.is_later_namesake() {
      layout.later_namesakes.get_or_insert((test.place, test.name), []).push(position)
      continue
    }

    suite = suite_positions.get_or_insert(test.place, layout.suites.size)
    if suite == layout.suites.size {
      layout.suites.push(Suite { place: test.place, families: [] })
    }

    pattern = names.split_parameters(test.name).pattern
    family = family_positions.get_or_insert((suite, pattern), layout.families.size)
    if family == layout.families.size {
      layout.families.push(Family { suite, pattern, cases: [] })
      layout.suites[suite].families.push(family)
    }

    layout.families[family].cases.push(position)
  }

  layout
}

pub fn pair_tests(main: [Test], yours: [Test]) -> Matching {
  claim result.to_yours.size == main.size and result.to_main.size == yours.size

  main_layout = Layout(main)
  your_layout = Layout(yours)
  suites = pair_suites(main_layout, your_layout)
  families = pair_families(main_layout, your_layout, suites)

  var tests = Matching(main.size, yours.size)
  for family, partner in families.to_yours {
    your_cases = your_layout.families[partner else continue].cases
    main_cases = main_layout.families[family].cases
    cases = pair_cases(main_cases.map(at => main[at].name), your_cases.map(at => yours[at].name))
    tests.link_all(cases, main_cases, your_cases)
  }

  for position, test in main {
    if test.number != 1 { continue }
    successor = yours[tests.to_yours[position] else continue]
    before = main_layout.later_namesakes.get((test.place, test.name)) else continue
    now = your_layout.later_namesakes.get((successor.place, successor.name)) else continue
    for at in 0..min(before.size, now.size) { tests.link(before[at], now[at]) }
  }

  tests
}

fn pair_suites(main: Layout, yours: Layout) -> Matching {
  var suites = Matching(main.suites.size, yours.suites.size)
  suites.link_by_key(
    main.suites.map(suite => some(suite.place)),
    yours.suites.map(suite => some(suite.place)),
  )
  suites.link_by_key(
    main.suites.map(suite => some(suite.place.without_checkout())),
    yours.suites.map(suite => some(suite.place.without_checkout())),
  )
  suites.link_by_key(
    main.suites.map(suite => some(suite.place.suites)),
    yours.suites.map(suite => some(suite.place.suites)),
  )
  suites.link_by_words(at => main.suite_words(at), at => yours.suite_words(at))
  suites
}

// A suite that was renamed or moved keeps most of its tests, and often much of its path. The path's
// words are marked, so that they still tell two suites apart when their tests use them too.
fn Layout.suite_words(self, position: Size) -> Set<Text> {
  suite = @suites[position]
  path = suite.place.suites + [suite.place.without_checkout().file]
  var words = Set.of(names.key_words(path.join(" ")).map(word => "/{word}"))
  for family in suite.families { words.extend(@families[family].key_words()) }
  words
}

// A setup step has none. It only makes sense in its own suite, and is no test's new name.
fn Family.key_words(self) -> List<Text> {
  if names.is_setup_step(@pattern) { [] } else { names.key_words(@pattern) }
}

fn Family.movable_name(self) -> List<Text>? {
  words = @key_words()
  if words.is_empty() { none } else { words }
}

fn pair_families(main: Layout, yours: Layout, suites: Matching) -> Matching {
  var families = Matching(main.families.size, yours.families.size)
  families.link_by_key(
    main.families.map(family => suites.to_yours[family.suite].map(home => (home, family.pattern))),
    yours.families.map(family => some((family.suite, family.pattern))),
  )

  // A name can be followed to any suite, but only if nothing else in either build has it.
  families.link_by_key(
    main.families.map(family => family.movable_name()),
    yours.families.map(family => family.movable_name()),
  )

  // What's left in two paired suites may have been renamed.
  for suite, home in suites.to_yours {
    new = yours.suites[home else continue].families.filter(at => families.to_main[at] is none)
    gone = main.suites[suite].families.filter(at => families.to_yours[at] is none)
    var renames = Matching(gone.size, new.size)
    renames.link_by_words(
      at => Set.of(main.families[gone[at]].key_words()),
      at => Set.of(yours.families[new[at]].key_words()),
    )
    families.link_all(renames, gone, new)
  }

  families
}

// Takes the names of two families' cases.
fn pair_cases(main: [Text], yours: [Text]) -> Matching {
  var cases = Matching(main.size, yours.size)
  cases.link_by_key(main.map(name => some(name)), yours.map(name => some(name)))
  if not cases.to_yours.has(none) { return cases }

  cases.link_by_key(
    main.map(name => some(parameters(name))),
    yours.map(name => some(parameters(name))),
  )
  cases.link_by_words(at => names.parameter_words(main[at]), at => names.parameter_words(yours[at]))
  cases.link_in_order()
  cases
}

fn parameters(name: Str) -> List<Text> { names.split_parameters(name).values }
