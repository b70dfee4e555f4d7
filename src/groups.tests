import ./comparison { compare }
import ./samples { failed, sample }

fn sizes_by_message(yours: List<Test>) -> List<(Text, Int)> {
  group_new_failures(compare([], yours))
    .map(group => (group.cause.message, Int(group.failures.size)))
}

test "cases whose messages differ only in their own parameters share a cause" {
  expect sizes_by_message([
    sample("converts[eur-n]", [failed("no rate for EUR on day 3")]),
    sample("converts[usd-y]", [failed("no rate for USD on day 4")]),
  ]) == [("no rate for <parameter> on day <n>", 2)]
}

test "a parameter stays in a message that other tests have too" {
  expect sizes_by_message([
    sample("saves[postgres]", [failed("postgres is down")]),
    sample("migrates", [failed("postgres is down")]),
  ]) == [("postgres is down", 2)]
}
