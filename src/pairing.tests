import ./samples { sample }

// Returns what became of each of main's tests, or "-" if nothing did.
fn successors(main: [Str], yours: [Str]) -> List<Text> {
  pairs = pair_tests(main.map(path => sample(path)), yours.map(path => sample(path)))
  pairs.to_yours.map(partner => if partner is some(at) { "{yours[at]}" } else { "-" })
}

test "unchanged tests are paired, in whatever order they ran" {
  expect successors(
    ["a > x", "b > x", "b > f[1]", "b > f[2]"],
    ["b > f[2]", "b > x", "b > f[1]", "a > x"],
  ) == ["a > x", "b > x", "b > f[1]", "b > f[2]"]
}

test "cases whose parameters changed are paired with the most similar" {
  expect successors(["f[eur-10]", "f[usd-20]"], ["f[usd-20-net]", "f[gbp-5-net]", "f[eur-10-net]"])
    == ["f[eur-10-net]", "f[usd-20-net]"]
  expect successors(["[1] apple", "[2] pear"], ["[1] fig", "[2] apple", "[3] pear"])
    == ["[2] apple", "[3] pear"]
}

test "cases with nothing in common are paired in order, unless their number changed" {
  expect successors(["f[a]", "f[b]", "f[c]"], ["f[x]", "f[b]", "f[y]"]) == ["f[x]", "f[b]", "f[y]"]
  expect successors(["waits 5 seconds"], ["waits 10 seconds"]) == ["waits 10 seconds"]
  expect successors(["f[a]", "f[b]"], ["f[x]"]) == ["-", "-"]
}

test "a case that was removed isn't paired with one that stayed" {
  expect successors(["f[a-1-x]", "f[a-1-y]"], ["f[a-1-y]"]) == ["-", "f[a-1-y]"]
}
