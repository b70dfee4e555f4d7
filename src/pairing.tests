import ./samples { in_file, namesake, sample }

// Returns what became of each of main's tests, or "-" if nothing did.
fn successors(main: [Str], yours: [Str]) -> List<Text> {
  pairs = pair_tests(main.map(path => sample(path)), yours.map(path => sample(path)))
  pairs.to_yours.map(partner => if partner is some(at) { "{yours[at]}" } else { "-" })
}

test "unchanged tests are paired, in whatever order they ran" {
  expect successors(
    ["a > x", "b > x", "b > f[1]", "b > f[2]"],
    ["b > f[2]", "b > x", "b > f[1]", "a > x"],
  ) == ["a > x", "b > x", "b > f[1]", "b > f[2]"]
}

test "cases whose parameters changed are paired with the most similar" {
  expect successors(["f[eur-10]", "f[usd-20]"], ["f[usd-20-net]", "f[gbp-5-net]", "f[eur-10-net]"])
    == ["f[eur-10-net]", "f[usd-20-net]"]
  expect successors(["[1] apple", "[2] pear"], ["[1] fig", "[2] apple", "[3] pear"])
    == ["[2] apple", "[3] pear"]
}

test "cases with nothing in common are paired in order, unless their number changed" {
  expect successors(["f[a]", "f[b]", "f[c]"], ["f[x]", "f[b]", "f[y]"]) == ["f[x]", "f[b]", "f[y]"]
  expect successors(["waits 5 seconds"], ["waits 10 seconds"]) == ["waits 10 seconds"]
  expect successors(["f[a]", "f[b]"], ["f[x]"]) == ["-", "-"]
}

test "a case that was removed isn't paired with one that stayed" {
  expect successors(["f[a-1-x]", "f[a-1-y]"], ["f[a-1-y]"]) == ["-", "f[a-1-y]"]
}

test "a test with a name of its own is followed to another suite" {
  expect successors(["cart > rounds tax", "cart > adds"], ["cart > adds", "tax > testRoundsTax"])
    == ["tax > testRoundsTax", "cart > adds"]
  expect successors(["cart > f[1]", "cart > g"], ["cart > g", "tax > f[2]", "tax > h"])
    == ["tax > f[2]", "cart > g"]
}

test "the cases that are left once titles are followed may have new parameters" {
  expect successors(["a > f[1]", "a > f[2]", "b > g"], ["a > f[3]", "b > f[1]", "b > g"])
    == ["b > f[1]", "a > f[3]", "b > g"]
}

test "a title that two suites have isn't followed" {
  expect successors(["a > f[1]", "a > f[2]", "b > f[2]"], ["a > f[1]", "b > f[2]", "c > f[2]"])
    == ["a > f[1]", "-", "b > f[2]"]
}

test "namesakes are followed together, away from a case that stays" {
  pairs = pair_tests(
    [sample("a > f[1]"), namesake("a > f[2]", 1), namesake("a > f[2]", 2)],
    [sample("a > f[1]"), namesake("b > f[2]", 1), namesake("b > f[2]", 2)],
  )
  expect pairs.to_yours == [0, 1, 2]
}

test "a common name isn't taken for a move between suites that both stayed" {
  expect successors(
    ["a > empty", "a > x", "b > y", "c > empty"],
    ["a > x", "b > y", "b > empty", "c > empty"],
  ) == ["-", "a > x", "b > y", "c > empty"]
}

test "common names follow their suites through a rename" {
  expect successors(
    [
      "shop.CartTest > saves",
      "shop.CartTest > loads",
      "shop.UserTest > saves",
      "shop.UserTest > loads",
    ],
    [
      "mall.UserTest > saves",
      "mall.UserTest > loads",
      "mall.CartTest > saves",
      "mall.CartTest > loads",
    ],
  )
    == [
      "mall.CartTest > saves",
      "mall.CartTest > loads",
      "mall.UserTest > saves",
      "mall.UserTest > loads",
    ]
}

test "a renamed test is paired within its suite, with all of its cases" {
  expect successors(
    ["s > rejects old card[visa]", "s > rejects old card[amex]"],
    ["s > rejects an old credit card[amex]", "s > rejects an old credit card[visa]"],
  ) == ["s > rejects an old credit card[visa]", "s > rejects an old credit card[amex]"]
}

test "tests that only share a word, or have two equally likely names, aren't paired" {
  expect successors(["s > test_add_item"], ["s > test_remove_item"]) == ["-"]
  expect successors(["s > pays by card"], ["s > pays by red card", "s > pays by blue card"])
    == ["-"]
}

test "a setup step isn't followed to another suite" {
  expect successors(["a > setUp", "a > x", "b > y"], ["a > x", "b > setUp", "b > y"])
    == ["-", "a > x", "b > y"]
}

test "tests that differ only in their files are paired across two checkouts" {
  works = sample("works")
  pairs = pair_tests(
    [in_file("/ci/1/a.js", works), in_file("/ci/1/b.js", works)],
    [in_file("/me/b.js", works), in_file("/me/a.js", works)],
  )
  expect pairs.to_yours == [1, 0]
}

test "moved suites are told apart by their names, even if their tests mention each other" {
  expect successors(
    ["old.Cart > links a cart to a user", "old.User > links a cart to a user"],
    ["new.User > links a cart to a user", "new.Cart > links a cart to a user"],
  ) == ["new.Cart > links a cart to a user", "new.User > links a cart to a user"]
}

test "a namesake that's left over isn't paired with a similar test, or one that prints the same" {
  other = sample(each("f[2]", "f[1] #2"))
  pairs = pair_tests([namesake("f[1]", 1), namesake("f[1]", 2)], [namesake("f[1]", 1), other])
  expect pairs.to_yours == [0, none]
}
