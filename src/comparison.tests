import ./samples { failed, sample }

fn build_with(status: Status) -> List<Test> {
  match status {
    :passed => [sample("s > a")]
    :failed => [sample("s > a", [failed()])]
    :flaky => [sample("s > a", [failed(), :passed])]
    :skipped => [sample("s > a", [:skipped("")])]
    :absent => []
  }
}

fn categories(main: Status, yours: Status) -> List<Category> {
  compare(build_with(main), build_with(yours)).entries.map(entry => entry.category)
}

test categories {
  :passed, :passed   => [:still_passing]
  :passed, :failed   => [:new_failure]
  :passed, :skipped  => [:newly_skipped]
  :passed, :absent   => [:disappeared]
  :failed, :passed   => [:fixed]
  :failed, :failed   => [:still_failing]
  :failed, :skipped  => [:newly_skipped]
  :failed, :absent   => [:disappeared]
  :skipped, :passed  => [:newly_passing]
  :skipped, :failed  => [:new_failure]
  :skipped, :skipped => [:still_skipped]
  :skipped, :absent  => [:disappeared]
  :absent, :passed   => [:newly_passing]
  :absent, :failed   => [:new_failure]
  :absent, :skipped  => [:newly_skipped]
  :absent, :absent   => []
}

test "a test that's flaky in either build is flaky, whatever it did in the other" {
  other = each(Status.all)
  expect categories(:flaky, other) == [:flaky]
  expect categories(other, :flaky) == [:flaky]
}

fn verdict(main: Status, yours: Status) -> Verdict {
  compare(build_with(main), build_with(yours)).verdict()
}

test verdict {
  :passed, :failed  => :broken
  :absent, :failed  => :broken
  :passed, :absent  => :needs_a_look
  :failed, :skipped => :needs_a_look
  :flaky, :failed   => :needs_a_look
  :flaky, :absent   => :needs_a_look
  :passed, :flaky   => :all_well
  :failed, :failed  => :all_well
  :failed, :passed  => :all_well
  :absent, :skipped => :all_well
}
