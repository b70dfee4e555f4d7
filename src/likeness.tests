import ./words { words_of }

fn pairs(left: [Str], right: [Str]) -> List<(Size, Size)> {
  best_pairs(left.map(text => Set.of(words_of(text))), right.map(text => Set.of(words_of(text))))
}

test "sets are paired if they share three fifths of their words" {
  expect pairs(["a b c d e"], ["a b c x y"]) == [(0, 0)]
  expect pairs(["a b"], ["a x"]) == []
  expect pairs([""], [""]) == []
}

test "the closest set wins, from either side" {
  expect pairs(["a b c d"], ["a b c x", "a b c d e"]) == [(0, 1)]
  expect pairs(["a b c x", "a b c d e"], ["a b c d"]) == [(1, 0)]
}

test "a tie pairs nothing" {
  expect pairs(["a b c"], ["a b x", "a b y"]) == []
  expect pairs(["a b x", "a b y"], ["a b c"]) == []
}

test "a word that every set has still counts, once a rare word suggests a pair" {
  left = List.filled_by(150, number => Set.of(["common", "old", "n{number}"]))
  right = List.filled_by(150, number => Set.of(["common", "new", "n{number}"]))
  expect best_pairs(left, right) == List.filled_by(150, number => (Size(number), Size(number)))
}
