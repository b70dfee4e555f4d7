import ./samples { failed, in_file, sample }

fn is_inside(step: Str, step_file: Str, path: Str, file: Str) -> Bool {
  place = in_file(step_file, sample(step)).place
  Activity([], [in_file(file, sample(path))], []).has_pass_in(place)
}

test is_inside {
  "db > setUp", "", "db > x", ""                => true
  "db > setUp", "", "db > orders > x", ""       => true
  "shop.db > setUp", "", "shop.db.Café > x", "" => true
  "shop.db > setUp", "", "shop > db > x", ""    => true
  "shop > db > setUp", "", "shop.db > x", ""    => true
  "setUp", "", "db > x", ""                     => true
  "db > setUp", "", "dbx > x", ""               => false
  "db > setUp", "", "shop > db > x", ""         => false
  "db > orders > setUp", "", "db > x", ""       => false
  "db > setUp", "a.js", "db > x", "a.js"        => true
  "db > setUp", "a.js", "db > x", ""            => true
  "db > setUp", "", "db > x", "b.js"            => true
  "db > setUp", "a.js", "db > x", "b.js"        => false
}

// Returns whether the test counts as a pass, and as a failure.
fn signs_of(test: Test) -> (Bool, Bool) {
  activity = Activity([], [test], [])
  (activity.has_pass_in(test.place), activity.has_failure_in(test.place))
}

test signs_of {
  sample("x")                              => (true, false)
  sample("x", [failed()])                  => (false, true)
  sample("x", [failed(), :passed])         => (true, true)
  sample("x", [:skipped("")])              => (false, false)
  sample("setUp")                          => (false, false)
  sample("setUp", [failed()])              => (false, true)
  sample("tearDown", [failed(), :passed])  => (false, false)
  sample("(unlisted failure)", [failed()]) => (false, false)
}

// Returns whether a pass at `path` in a.js shows that the step of db has run, if main had this
// test.
fn shows_a_run(path: Str, on_main: Test) -> Bool {
  Activity([on_main], [in_file("a.js", sample(path))], [none]).has_pass_in(Place { suites: ["db"] })
}

test shows_a_run {
  "db.Cart > x", sample("db.Cart > y")                     => false
  "db.Cart > x", sample("db.Cart > y", [failed()])         => false
  "db.Cart > x", sample("db.Cart > beforeAll", [failed()]) => false
  "db.Cart > new > x", sample("db.Cart > old > y")         => false
  "db.Cart > x", in_file("a.js", sample("db.Cart > y"))    => false
  "db.Cart > x", in_file("b.js", sample("db.Cart > y"))    => true
  "db.Cart > x", sample("db.Cart > y", [:skipped("")])     => true
  "db.Cart > x", sample("db.Cart > afterAll")              => true
  "db.Cart > x", sample("db.Tax > y")                      => true
  "db.Cart > x", sample("db > y")                          => true
  "db > Cart > x", sample("db > Cart > y")                 => true
}
