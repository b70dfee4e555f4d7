import ./samples { diff_adding, diff_deleting, failed, failed_at, sample }

fn changes() -> Changes {
  Changes(
    diffs.parse(
      diff_adding("src/cart.js", 12) + diff_adding("src/tax.js", 5) + diff_deleting("cart.js")
    )
  )
}

fn lead_at(locations: Str) -> Text {
  lead = changes().lead_of(sample("a", [failed_at(locations)])) else return "none"
  "{lead.path}:{lead.line}{if lead.is_added { " added" } else { "" }}"
}

test lead_at {
  "/me/src/cart.js:12 tax.js:5"          => "src/cart.js:12 added"
  "src/cart.js:5 src/tax.js:12 tax.js:5" => "src/tax.js:5 added"
  "db.js:12 src/cart.js:5 src/tax.js:12" => "src/cart.js:5"
  "cart.js:12"                           => "src/cart.js:12 added"
  "/me/cart.js:1 db.js:12"               => "none"
}

test "only a test's first failure gives its lead" {
  on_my_line = failed_at("cart.js:12")
  expect changes().lead_of(sample("a", [:skipped(""), on_my_line, failed(), :passed]))?.line == 12
  expect changes().lead_of(sample("a", [failed(), on_my_line])) is none
  expect changes().lead_of(sample("a")) is none
}
