import ./samples { failed, sample }

test "a test's status comes from all of its attempts, in any order" {
  expect sample("a", [:passed, :passed]).status() == :passed
  expect sample("a", [failed(), failed()]).status() == :failed
  expect sample("a", [failed(), :passed]).status() == :flaky
  expect sample("a", [:passed, failed()]).status() == :flaky
  expect sample("a", [failed(), :skipped("")]).status() == :failed
  expect sample("a", [:skipped(""), :passed]).status() == :passed
  expect sample("a", [:skipped("")]).status() == :skipped
}

test "runs with the same place and name are retries of one test" {
  expect merge_retries([sample("s > a", [failed()]), sample("t > a"), sample("s > a")])
    == [sample("s > a", [failed(), :passed]), sample("t > a")]
}

test "the same name in another file is another test" {
  var other = sample("s > a", [failed()])
  other.place.file = "other.js"
  expect merge_retries([sample("s > a"), other]).size == 2
}

fn in_file(file: Str) -> Place { Place { suites: ["s"], file } }

test "a place is the same in another checkout, but not in another file" {
  expect in_file("/ci/1/a.js").is_same_as(in_file(`C:\me\a.js`))
  expect not in_file("/ci/1/a.js").is_same_as(in_file("/ci/1/b.js"))
  expect not in_file("cart/index.js").is_same_as(in_file("tax/index.js"))
}
