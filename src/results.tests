import ./samples { failed, listed, sample }

test "a test's status comes from all of its attempts, in any order" {
  expect sample("a", [:passed, :passed]).status() == :passed
  expect sample("a", [failed(), failed()]).status() == :failed
  expect sample("a", [failed(), :passed]).status() == :flaky
  expect sample("a", [:passed, failed()]).status() == :flaky
  expect sample("a", [failed(), :skipped("")]).status() == :failed
  expect sample("a", [:skipped(""), :passed]).status() == :passed
  expect sample("a", [:skipped("")]).status() == :skipped
}

fn merged(listings: [Listing]) -> List<Test> {
  merge_retries(listings.map(listing => NumberedListing { listing }))
}

test "listings with the same place and name are retries of one test" {
  expect merged([listed("s > a", [failed()]), listed("t > a"), listed("s > a")])
    == [sample("s > a", [failed(), :passed]), sample("t > a")]
}

test "the same name in another file is another test" {
  expect merged([listed("s > a"), listed("s > a", [failed()], "other.js")]).size == 2
}
