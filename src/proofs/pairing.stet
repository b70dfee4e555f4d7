// The facts that each level of pairing hands to the next, to show that an unchanged test is paired
// with itself.
part of pairing

spec fn has_pattern(name: Str, pattern: Str) -> Bool {
  names.split_parameters(name) returns _ and names.split_parameters(name).pattern == pattern
}

spec fn have_distinct_places(suites: [Suite]) -> Bool {
  every i, a in suites {
    every j, b in suites { i == j or a.place != b.place }
  }
}

spec fn are_distinct(families: [Family]) -> Bool {
  every i, a in families {
    every j, b in families { i == j or a.suite != b.suite or a.pattern != b.pattern }
  }
}

// Its cases are tests before `end`, in order, that have its suite and its pattern.
spec fn Family.is_from(self, tests: [Test], end: Int, suites: [Suite]) -> Bool {
  @suite < suites.size
    and (every j in 0..@cases.size {
      every i in 0..j { @cases[i] < @cases[j] }
    })
    and every at in @cases {
      at < end
        and at < tests.size
        and not tests[at].is_later_namesake()
        and tests[at].place == suites[@suite].place
        and has_pattern(tests[at].name, @pattern)
    }
}

// It has each of the tests before `end` where it belongs, and nothing else.
spec fn Layout.arranges(self, tests: [Test], end: Int) -> Bool {
  end <= tests.size
    and (every family in @families { family.is_from(tests, end, @suites) })
    and (every at in 0..end {
      tests[at].is_later_namesake() or any family in @families { family.cases.has(at) }
    })
    and (every at in 0..end {
      tests[at].number is none
        or @namesakes.get((tests[at].place, tests[at].name, tests[at].number)) == at
    })
}

spec fn pairs_all_but_later_namesakes(tests: Matching, main: [Test], yours: [Test]) -> Bool {
  tests.to_yours.size == main.size and every i, before in main {
    every j, now in yours {
      if is_one_test(before, now) and not before.is_later_namesake() { tests.to_yours[i] == j }
    }
  }
}

// Two tests with one title are paired with each other, or are both still free.
spec fn parts_no_title(tests: Matching, main: [Test], yours: [Test]) -> Bool {
  tests.to_yours.size == main.size
    and tests.to_main.size == yours.size
    and every i, before in main {
      every j, now in yours {
        if before.name == now.name
            and not before.is_later_namesake()
            and not now.is_later_namesake() {
          tests.to_yours[i] == j or (tests.to_yours[i] is none and tests.to_main[j] is none)
        }
      }
    }
}

spec fn pairs_by_name(
  tests: Matching,
  main: [Test],
  yours: [Test],
  main_cases: [Size],
  your_cases: [Size],
) -> Bool {
  every i in main_cases {
    every j in your_cases {
      if i < main.size and j < yours.size and main[i].name == yours[j].name {
        i < tests.to_yours.size and tests.to_yours[i] == j
      }
    }
  }
}

spec fn have_distinct_names(tests: [Test], cases: [Size]) -> Bool {
  (every at in cases { at < tests.size and not tests[at].is_later_namesake() })
    and every j in 0..cases.size {
      every i in 0..j { tests[cases[i]].name != tests[cases[j]].name }
    }
}

spec fn has_no_repeat(texts: [Text]) -> Bool {
  every j in 0..texts.size {
    every i in 0..j { texts[i] != texts[j] }
  }
}
