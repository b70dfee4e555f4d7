// Works out which of your tests is which of main's.
import ./matching { Matching }
import ./results { Test }

pub fn pair_tests(main: [Test], yours: [Test]) -> Matching {
  var tests = Matching(main.size, yours.size)
  tests.link_by_key(
    main.map(test => some((test.place, test.name))),
    yours.map(test => some((test.place, test.name))),
  )
  tests
}
