// Works out which of your tests is which of main's. A title that just one test has in each build
// is followed anywhere. For the rest it pairs suites first, then the families of tests in them, and
// then each family's cases. At each level, surer evidence goes first. The first test with a shared
// name stands for its namesakes, which then pair by their numbers.
part proofs/pairing

import ./matching { Matching }
import ./names
import ./results { Place, Test, is_one_test }
import ./step_names

// The tests in a suite whose names differ only in their parameters. Most have just one case.
data Family { suite: Size, pattern: Text, cases: List<Size> }

data Suite { place: Place, families: List<Size> }

// One build's tests, arranged for pairing. `namesakes` has every test whose name is shared, of
// which only each name's first is in a family.
data Layout {
  suites: List<Suite> = [],
  families: List<Family> = [],
  namesakes: Map<(Place, Text, Int?), Size> = Map(),
}

fn Layout.new(tests: [Test]) -> Layout {
  proved require results.are_distinct(tests)
  claim result.arranges(tests, tests.size)
  claim have_distinct_places(result.suites) and are_distinct(result.families)

  var layout = Layout {}
  var suite_positions = Map<Place, Size>(), family_positions = Map<(Size, Text), Size>()
  for position, test in tests {
    invariant layout.arranges(tests, position)
    invariant every at, known in layout.suites { suite_positions.get(known.place) == at }
    invariant every place, at in suite_positions {
      at < layout.suites.size and layout.suites[at].place == place
    }

    invariant every at, known in layout.families {
      family_positions.get((known.suite, known.pattern)) == at
    }

    invariant every key, at in family_positions {
      at < layout.families.size and key == (layout.families[at].suite, layout.families[at].pattern)
    }

    if test.number is not none {
      layout.namesakes[(test.place, test.name, test.number)] = position
    }

    if test.is_later_namesake() { continue }

    suite = suite_positions.get_or_insert(test.place, layout.suites.size)
    if suite == layout.suites.size {
      layout.suites.push(Suite { place: test.place, families: [] })
    }

    pattern = names.split_parameters(test.name).pattern
    family = family_positions.get_or_insert((suite, pattern), layout.families.size)
    if family == layout.families.size {
      layout.families.push(Family { suite, pattern, cases: [] })
      layout.suites[suite].families.push(family)
    }

    layout.families[family].cases.push(position)
  }

  layout
}

pub fn pair_tests(main: [Test], yours: [Test]) -> Matching {
  proved require results.is_well_numbered(main) and results.is_well_numbered(yours)
  claim result.to_yours.size == main.size and result.to_main.size == yours.size

  // Two tests with the same place, name and number are paired with each other.
  claim every i, before in main {
    every j, now in yours {
      if is_one_test(before, now) { result.to_yours[i] == j }
    }
  }

  // So are two with a title that no other test has, wherever they are.
  claim every i in 0..main.size {
    every j in 0..yours.size {
      if share_own_title(main, yours, i, j) { result.to_yours[i] == j }
    }
  }

  main_layout = Layout(main)
  your_layout = Layout(yours)
  suites = pair_suites(main_layout, your_layout)
  families = pair_families(main_layout, your_layout, suites)

  by_title = pair_titles(main, yours)
  var tests = by_title
  for family, partner in families.to_yours {
    invariant every done in 0..family {
      if families.to_yours[done] is some(other) {
        pairs_by_name(
          tests,
          main,
          yours,
          main_layout.families[done].cases,
          your_layout.families[other].cases,
        )
      }
    }

    your_cases = your_layout.families[partner else continue].cases
    link_cases(edit tests, by_title, main, yours, main_layout.families[family].cases, your_cases)
  }

  link_later_namesakes(edit tests, main, yours, main_layout, your_layout)
  tests
}

// Each is the only test in its build with this title, which isn't a setup step's.
pub spec fn share_own_title(main: [Test], yours: [Test], before: Int, now: Int) -> Bool {
  has_own_title(main, before) and has_own_title(yours, now) and main[before].name == yours[now].name
}

spec fn has_own_title(tests: [Test], at: Int) -> Bool {
  0 <= at < tests.size
    and step_names.may_be_setup_step(tests[at].name) returns _
    and not step_names.may_be_setup_step(tests[at].name)
    and every other, test in tests { other == at or test.name != tests[at].name }
}

fn pair_titles(main: [Test], yours: [Test]) -> Matching {
  proved require results.is_well_numbered(main) and results.is_well_numbered(yours)
  claim parts_no_title(result, main, yours)
  claim every i in 0..main.size {
    every j in 0..yours.size {
      if share_own_title(main, yours, i, j) { result.to_yours[i] == j }
    }
  }

  var tests = Matching(main.size, yours.size)
  tests.link_by_key(main.map(test => movable_title(test)), yours.map(test => movable_title(test)))
  tests
}

// A setup step only makes sense in its own suite.
fn movable_title(test: Test) -> Text? {
  if test.is_later_namesake() or step_names.may_be_setup_step(test.name) { none } else { test.name }
}

// Pairs those of two families' cases that weren't followed by their titles.
fn link_cases(
  edit tests: Matching,
  by_title: Matching,
  main: [Test],
  yours: [Test],
  main_cases: [Size],
  your_cases: [Size],
) {
  proved require have_distinct_names(main, main_cases) and have_distinct_names(yours, your_cases)
  proved require tests.extends(by_title) and parts_no_title(by_title, main, yours)
  claim tests.extends(old tests) and pairs_by_name(tests, main, yours, main_cases, your_cases)

  free_main = main_cases.filter(at => by_title.to_yours[at] is none)
  free_yours = your_cases.filter(at => by_title.to_main[at] is none)
  cases = pair_cases(free_main.map(at => main[at].name), free_yours.map(at => yours[at].name))
  tests.link_all(cases, free_main, free_yours)
}

// Each goes where the first test with its name went.
fn link_later_namesakes(
  edit tests: Matching,
  main: [Test],
  yours: [Test],
  main_layout: Layout,
  your_layout: Layout,
) {
  proved require results.is_well_numbered(main) and results.is_well_numbered(yours)
  proved require main_layout.arranges(main, main.size) and your_layout.arranges(yours, yours.size)
  proved require pairs_all_but_later_namesakes(tests, main, yours)
  claim tests.extends(old tests)
  claim every i, before in main {
    every j, now in yours {
      if is_one_test(before, now) { tests.to_yours[i] == j }
    }
  }

  for position, test in main {
    invariant tests.extends(old tests)

    // Each earlier test that both builds have is paired with itself.
    invariant every i in 0..position {
      every j, now in yours {
        if is_one_test(main[i], now) { tests.to_yours[i] == j }
      }
    }

    if not test.is_later_namesake() { continue }
    first = main_layout.namesakes[(test.place, test.name, 1)]
    successor = yours[tests.to_yours[first] else continue]
    tests.link(
      position,
      your_layout.namesakes.get((successor.place, successor.name, test.number)) else continue,
    )
  }
}

fn pair_suites(main: Layout, yours: Layout) -> Matching {
  proved require have_distinct_places(main.suites) and have_distinct_places(yours.suites)
  claim result.to_yours.size == main.suites.size
  claim every i, before in main.suites {
    every j, now in yours.suites {
      if before.place == now.place { result.to_yours[i] == j }
    }
  }

  var suites = Matching(main.suites.size, yours.suites.size)
  suites.link_by_key(
    main.suites.map(suite => some(suite.place)),
    yours.suites.map(suite => some(suite.place)),
  )
  suites.link_by_key(
    main.suites.map(suite => some(suite.place.without_checkout())),
    yours.suites.map(suite => some(suite.place.without_checkout())),
  )
  suites.link_by_key(
    main.suites.map(suite => some(suite.place.suites)),
    yours.suites.map(suite => some(suite.place.suites)),
  )
  suites.link_by_words(at => main.suite_words(at), at => yours.suite_words(at))
  suites
}

// A suite that was renamed or moved keeps most of its tests, and often much of its path. The path's
// words are marked, so that they still tell two suites apart when their tests use them too.
fn Layout.suite_words(self, position: Size) -> Set<Text> {
  suite = @suites[position]
  path = suite.place.suites + [suite.place.without_checkout().file]
  var words = Set.of(names.key_words(path.join(" ")).map(word => "/{word}"))
  for family in suite.families { words.extend(@families[family].key_words()) }
  words
}

// A setup step has none. It only makes sense in its own suite, and is no test's new name.
fn Family.key_words(self) -> List<Text> {
  if step_names.may_be_setup_step(@pattern) { [] } else { names.key_words(@pattern) }
}

fn Family.movable_name(self) -> List<Text>? {
  words = @key_words()
  if words.is_empty() { none } else { words }
}

fn pair_families(main: Layout, yours: Layout, suites: Matching) -> Matching {
  proved require are_distinct(main.families) and are_distinct(yours.families)
  proved require every family in main.families { family.suite < suites.to_yours.size }
  claim result.to_yours.size == main.families.size and result.to_main.size == yours.families.size
  claim every i, before in main.families {
    every j, now in yours.families {
      if suites.to_yours[before.suite] == now.suite and before.pattern == now.pattern {
        result.to_yours[i] == j
      }
    }
  }

  var families = Matching(main.families.size, yours.families.size)
  families.link_by_key(
    main.families.map(family => suites.to_yours[family.suite].map(home => (home, family.pattern))),
    yours.families.map(family => some((family.suite, family.pattern))),
  )

  // A name can be followed to any suite, but only if nothing else in either build has it.
  families.link_by_key(
    main.families.map(family => family.movable_name()),
    yours.families.map(family => family.movable_name()),
  )

  // What's left in two paired suites may have been renamed.
  for suite, home in suites.to_yours {
    new = yours.suites[home else continue].families.filter(at => families.to_main[at] is none)
    gone = main.suites[suite].families.filter(at => families.to_yours[at] is none)
    var renames = Matching(gone.size, new.size)
    renames.link_by_words(
      at => Set.of(main.families[gone[at]].key_words()),
      at => Set.of(yours.families[new[at]].key_words()),
    )
    families.link_all(renames, gone, new)
  }

  families
}

// Takes the names of two families' cases.
fn pair_cases(main: [Text], yours: [Text]) -> Matching {
  proved require has_no_repeat(main) and has_no_repeat(yours)
  claim result.to_yours.size == main.size and result.to_main.size == yours.size
  claim every i, before in main {
    every j, now in yours {
      if before == now { result.to_yours[i] == j }
    }
  }

  var cases = Matching(main.size, yours.size)
  cases.link_by_key(main.map(name => some(name)), yours.map(name => some(name)))
  if not cases.to_yours.has(none) { return cases }

  cases.link_by_key(
    main.map(name => some(parameters(name))),
    yours.map(name => some(parameters(name))),
  )
  cases.link_by_words(at => names.parameter_words(main[at]), at => names.parameter_words(yours[at]))
  cases.link_in_order()
  cases
}

fn parameters(name: Str) -> List<Text> { names.split_parameters(name).values }
