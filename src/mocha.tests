// Returns whether a name with this start, in the suite "api.orders", is taken for a title after its
// suite, and for a hook.
fn guesses(start: Str) -> (Bool, Bool) {
  hook = `"before all" hook`
  name = "{start}{hook}"
  (may_be_title_after_suite(hook, name, ["api.orders"]), is_surely_setup_hook(name, ["api.orders"]))
}

test guesses {
  "api orders " => (true, true)
  "Orders "     => (true, false)
  "orders: "    => (true, false)
  "orders  "    => (true, false)
  "ders "       => (false, false)
}
