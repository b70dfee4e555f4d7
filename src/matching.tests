test "a key pairs two items only if no other item has it" {
  var matching = Matching(4, 4)
  matching.link_by_key<Int>([1, 2, 2, 3], [3, 3, 2, 1])
  expect matching.to_yours == [3, none, none, none]
  expect matching.to_main == [none, none, none, 0]
}

test "a later key leaves earlier pairs alone" {
  var matching = Matching(2, 2)
  matching.link(0, 0)
  matching.link_by_key<Int>([1, 2], [2, 1])
  expect matching.to_yours == [0, none]
}

test "items without a key aren't paired" {
  var matching = Matching(1, 1)
  matching.link_by_key<Int>([none], [none])
  expect matching.to_yours == [none]
}

test "only free items are paired by their words" {
  var matching = Matching(2, 2)
  matching.link(0, 1)
  matching.link_by_words(_ => Set.of(["a"]), _ => Set.of(["a"]))
  expect matching.to_yours == [1, 0]
}

test "what's left is paired in order only if nothing would be left over" {
  var even = Matching(3, 3), uneven = Matching(2, 1)
  even.link(0, 2)
  even.link_in_order()
  uneven.link_in_order()
  expect even.to_yours == [2, 0, 1]
  expect uneven.to_yours == [none, none]
}
