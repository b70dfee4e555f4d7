import ./samples { failed, sample }

test "a test's status comes from all of its attempts, in any order" {
  expect sample("a", [:passed, :passed]).status() == :passed
  expect sample("a", [failed(), failed()]).status() == :failed
  expect sample("a", [failed(), :passed]).status() == :flaky
  expect sample("a", [:passed, failed()]).status() == :flaky
  expect sample("a", [failed(), :skipped("")]).status() == :failed
  expect sample("a", [:skipped(""), :passed]).status() == :passed
  expect sample("a", [:skipped("")]).status() == :skipped
}

test "runs with the same place and name are retries of one test" {
  expect merge_retries([sample("s > a", [failed()]), sample("t > a"), sample("s > a")])
    == [sample("s > a", [failed(), :passed]), sample("t > a")]
}

test "the same name in another file is another test" {
  var other = sample("s > a", [failed()])
  other.place.file = "other.js"
  expect merge_retries([sample("s > a"), other]).size == 2
}
