test "a key pairs two items only if no other item has it" {
  var matching = Matching(4, 4)
  matching.link_by_key([1, 2, 2, 3], [3, 3, 2, 1])
  expect matching.to_yours == [3, none, none, none]
  expect matching.to_main == [none, none, none, 0]
}

test "a later key leaves earlier pairs alone" {
  var matching = Matching(2, 2)
  matching.link(0, 0)
  matching.link_by_key([1, 2], [2, 1])
  expect matching.to_yours == [0, none]
}
