// Puts every test from either build in one category.
import ./blockers
import ./causes
import ./pairing
import ./results { Status, Test, ever_failed, ever_passed }
import ./setup_steps { MendedSteps, PairedTests }

// The report lists them in this order. It only counts the routine ones, unless it's asked for all.
pub table Category     | title: Str               | is_routine: Bool {
  new_failure          | "New failures"           | false
  blocked              | "Blocked by a failure"   | false
  failing_differently  | "Failing differently"    | false
  disappeared          | "Disappeared"            | false
  newly_skipped        | "Newly skipped"          | false
  flaky                | "Flaky"                  | false
  fixed                | "Fixed"                  | false
  passing_after_change | "Passing after a change" | false
  still_failing        | "Still failing"          | true
  newly_passing        | "Newly passing"          | true
  still_skipped        | "Still skipped"          | true
  still_passing        | "Still passing"          | true
}

// One test, with its position in each build that has it. If it's blocked, `blocker` is the position
// in your build of the failure that kept it from running. It's a guess if it was moved or renamed.
pub data Entry {
  main: Size?,
  yours: Size?,
  is_guess: Bool,
  category: Category,
  blocker: Size? = none,
}

pub type Comparison {
  pub readonly main: List<Test>,
  pub readonly yours: List<Test>,
  pub readonly entries: List<Entry>,
  successors: ProofOnly<List<Size?>>,
}
  // Every test from either build lands in exactly one category.
  claim every at in 0..@main.size { @entries.count(entry => entry.main == at) == 1 }
  claim every at in 0..@yours.size { @entries.count(entry => entry.yours == at) == 1 }
  claim every entry in @entries {
    keeps_the_rules(@main, @yours, entry, was_mended(@paired_tests(), entry))
  }
  claim every entry in @entries { keeps_a_test_together(@main, @yours, entry) }
  claim every entry in @entries { is_in_pairs(@successors, entry) }

pub spec fn Comparison.paired_tests(self) -> PairedTests {
  PairedTests { main: @main, yours: @yours, successors: @successors }
}

spec fn is_in_pairs(successors: [Size?], entry: Entry) -> Bool {
  if entry.main is some(at) { at < successors.size and successors[at] == entry.yours } else { true }
}

pub proof fn Comparison.lists_your_test(self, position: Size) {
  require position < @yours.size
  claim any entry in @entries { entry.yours == position }
}

// If both builds have a test with the same place, name and number, or with a title of its own, the
// entry has both or neither.
spec fn keeps_a_test_together(main: [Test], yours: [Test], entry: Entry) -> Bool {
  every i, before in main {
    every j, now in yours {
      if results.is_one_test(before, now) or pairing.share_own_title(main, yours, i, j) {
        (entry.main == i) == (entry.yours == j)
      }
    }
  }
}

spec fn kept_its_name(main: [Test], yours: [Test], entry: Entry) -> Bool {
  entry.main is some(before)
    and before < main.size
    and entry.yours is some(now)
    and now < yours.size
    and main[before].name == yours[now].name
    and main[before].place == yours[now].place
}

spec fn is_in_range(tests: [Test], position: Size?) -> Bool {
  if position is some(at) { at < tests.size } else { true }
}

// Which messages count as the same is only tested.
spec fn fails_as_before(main: [Test], yours: [Test], entry: Entry) -> Bool {
  entry.main is some(before)
    and before < main.size
    and entry.yours is some(now)
    and now < yours.size
    and causes.fails_the_same_way(main[before], yours[now]) returns _
    and causes.fails_the_same_way(main[before], yours[now])
}

spec fn was_mended(paired: PairedTests, entry: Entry) -> Bool {
  entry.yours is none
    and entry.main is some(at)
    and setup_steps.is_mended(paired, at, entry.blocker is not none)
}

spec fn keeps_the_rules(main: [Test], yours: [Test], entry: Entry, is_mended: Bool) -> Bool {
  passed_before = ever_passed(main, entry.main)
  failed_before = ever_failed(main, entry.main)
  passed_now = ever_passed(yours, entry.yours)
  failed_now = ever_failed(yours, entry.yours)
  is_flaky = (passed_before and failed_before) or (passed_now and failed_now)
  skipped_before = entry.main is not none and not passed_before and not failed_before
  now_passes = failed_before and passed_now and not is_flaky
  is_surely_one_test = kept_its_name(main, yours, entry)
    and not results.is_replaceable(main, entry.main)
    and not results.is_replaceable(yours, entry.yours)
  is_unexplained =
    not passed_now and not failed_now and not is_flaky and not is_mended and entry.blocker is none
  fails_in_both = failed_before and failed_now and not is_flaky

  // An entry has a real test, so the totals count nothing else.
  (entry.main is not none or entry.yours is not none)
    and is_in_range(main, entry.main)
    and is_in_range(yours, entry.yours)
    // Just the tests that both passed and failed within one build are flaky.
    and (entry.category == :flaky) == is_flaky
    // A fix is just a test that now passes under the name that failed, which must be its own,
    // or a setup step that's no longer listed though its tests have run.
    and (entry.category == :fixed) == ((now_passes and is_surely_one_test) or is_mended)
    and (entry.category == :passing_after_change) == (now_passes and not is_surely_one_test)
    and entry.is_guess
      == (entry.main is not none
        and entry.yours is not none
        and not kept_its_name(main, yours, entry))
    // A test that only fails now, and never failed on main, is a new failure.
    and (failed_before or passed_now or not failed_now or entry.category == :new_failure)
    and (entry.category != :new_failure or (failed_now and not passed_now))
    // A failure is only passed over as an old one if it hasn't changed.
    and (entry.category == :still_failing)
      == (fails_in_both and fails_as_before(main, yours, entry))
    and (entry.category == :failing_differently)
      == (fails_in_both and not entry.is_guess and not fails_as_before(main, yours, entry))
    and (not fails_in_both
      or entry.category is :still_failing | :failing_differently | :new_failure)
    // A test that's gone or skipped is said to be, unless it's flaky, blocked or a mended step.
    and (entry.category == :disappeared) == (is_unexplained and entry.yours is none)
    and (entry.category == :newly_skipped)
      == (is_unexplained and entry.yours is not none and not skipped_before)
    and (entry.category == :still_skipped)
      == (is_unexplained and entry.yours is not none and skipped_before)
    // One that passes is only still passing if it passed on main.
    and (entry.category == :still_passing) == (passed_now and passed_before and not is_flaky)
    // A blocked test didn't run in your build, and what it's blamed on failed there.
    and (entry.category == :blocked) == (entry.blocker is not none)
    and (entry.category != :blocked
      or (not passed_now
        and not failed_now
        and not skipped_before
        and ever_failed(yours, entry.blocker)))
}

table category_of(main: Status, yours: Status) -> Category {
  :flaky   | _        => :flaky
  _        | :flaky   => :flaky
  _        | :absent  => :disappeared
  :skipped | :skipped => :still_skipped
  _        | :skipped => :newly_skipped
  :failed  | :failed  => :still_failing
  _        | :failed  => :new_failure
  :failed  | :passed  => :fixed
  :passed  | :passed  => :still_passing
  _        | :passed  => :newly_passing
}

// A pair that isn't plainly the same test is a guess. In case it's wrong, it can't make a removed
// test count as fixed, or pass off a different failure as an old one.
fn category_of_pair(main: Test, yours: Test, is_guess: Bool) -> Category {
  category = category_of(main.status(), yours.status())
  if category == :fixed and (is_guess or main.may_be_replaced() or yours.may_be_replaced()) {
    return :passing_after_change
  }

  if category == :still_failing and not causes.fails_the_same_way(main, yours) {
    return if is_guess { :new_failure } else { :failing_differently }
  }

  category
}

pub fn status_at(tests: [Test], position: Size?) -> Status {
  if position is some(at) { tests[at].status() } else { :absent }
}

// `before` and `now` are a test's positions in main and in your build.
fn entry_for(
  main: [Test],
  yours: [Test],
  before: Size?,
  now: Size?,
  blocker: Size?,
  is_mended_step: Bool,
) -> Entry {
  proved require before is not none or now is not none
  proved require blocker is none or ever_failed(yours, blocker)
  proved require not is_mended_step
    or (now is none and ever_failed(main, before) and not ever_passed(main, before))
  claim result.main == before and result.yours == now
  claim keeps_the_rules(main, yours, result, is_mended_step)

  var is_guess = false
  category = if before is some(main_at) and now is some(your_at) {
    main_test = main[main_at]
    your_test = yours[your_at]
    is_guess = not main_test.is_same_as(your_test)
    category_of_pair(main_test, your_test, is_guess)
  } else if is_mended_step {
    :fixed
  } else {
    category_of(status_at(main, before), status_at(yours, now))
  }

  // Only a test that has stopped running can be blocked.
  has_stopped = category is :newly_skipped | :disappeared and status_at(main, before) != :skipped
  if has_stopped and blocker is not none {
    return Entry { main: before, yours: now, is_guess, category: :blocked, blocker }
  }

  Entry { main: before, yours: now, is_guess, category }
}

// The entries are your tests in order, and then the tests that only main has.
pub fn compare(take main: List<Test>, take yours: List<Test>) -> Comparison {
  proved require results.is_well_numbered(main) and results.is_well_numbered(yours)
  claim result.main == old main and result.yours == old yours

  pairs = pairing.pair_tests(main, yours)
  spec paired = PairedTests { main, yours, successors: pairs.to_yours }
  setups = setup_steps.FailedSetups(yours)
  skip_blockers = blockers.trace_skips(yours, setups)
  var entries = List<Entry>()
  for position, partner in pairs.to_main {
    invariant every entry in entries { keeps_a_test_together(main, yours, entry) }
    invariant every entry in entries {
      keeps_the_rules(main, yours, entry, was_mended(paired, entry))
    }

    invariant every at in 0..yours.size {
      entries.count(entry => entry.yours == at) == Int(at < position)
    }

    invariant every at in 0..main.size {
      entries.count(entry => entry.main == at)
        == Int(pairs.to_yours[at] is some(successor) and successor < position)
    }

    entries.push(
      entry_for(main, yours, partner, position, skip_blockers[position], is_mended_step: false)
    )
  }

  mended = MendedSteps(main, yours, pairs.to_yours)
  for position, partner in pairs.to_yours {
    invariant every entry in entries { keeps_a_test_together(main, yours, entry) }
    invariant every entry in entries {
      keeps_the_rules(main, yours, entry, was_mended(paired, entry))
    }

    invariant every at in 0..yours.size { entries.count(entry => entry.yours == at) == 1 }
    invariant every at in 0..main.size {
      entries.count(entry => entry.main == at)
        == Int(pairs.to_yours[at] is not none or at < position)
    }

    if partner is none {
      // Some runners leave out the tests that a failed setup step kept from running.
      blocker = setups.around(yours, main[position].place)
      is_mended_step = mended.has(position, is_blocked: blocker is not none)
      entries.push(entry_for(main, yours, position, none, blocker, is_mended_step))
    }
  }

  Comparison { main, yours, entries, successors: proof_only(pairs.to_yours) }
}

pub type Verdict = all_well | needs_a_look | broken

// A test that isn't a new failure can still hide one, if it no longer runs or no longer passes.
table may_hide_a_break(main: Status, yours: Status) -> Bool {
  _                            | :absent  => true
  :passed or :failed or :flaky | :skipped => true
  :flaky                       | :failed  => true
  _                            | _        => false
}

pub fn Comparison.needs_a_look(self, entry: Entry) -> Bool {
  if entry.category == :fixed { return false }  // Even a setup step that's no longer listed.
  entry.category == :failing_differently
    or may_hide_a_break(status_at(@main, entry.main), status_at(@yours, entry.yours))
}

// Your build has the test, and it passes, fails just as it always did on main, or ran in neither.
// Or it's a setup step that you mended.
spec fn is_harmless(paired: PairedTests, entry: Entry) -> Bool {
  if entry.yours is none { return was_mended(paired, entry) }
  main = paired.main
  yours = paired.yours
  if ever_passed(yours, entry.yours) { return true }
  if ever_passed(main, entry.main) { return false }
  if not ever_failed(yours, entry.yours) { return not ever_failed(main, entry.main) }
  ever_failed(main, entry.main) and fails_as_before(main, yours, entry)
}

pub fn Comparison.verdict(self) -> Verdict {
  // All is never well if a test that passed on main didn't pass in your build, or if a test is
  // missing, unless it's a failed setup step whose tests have run.
  claim if result == :all_well {
    every entry in @entries {
      (entry.yours is not none or was_mended(@paired_tests(), entry))
        and (ever_passed(@yours, entry.yours) or not ever_passed(@main, entry.main))
    }
  }

  claim (result == :all_well) == every entry in @entries { is_harmless(@paired_tests(), entry) }
  claim (result == :broken) == any entry in @entries { entry.category == :new_failure }

  if @entries.any(entry => entry.category == :new_failure) { return :broken }
  if @entries.any(entry => @needs_a_look(entry)) { :needs_a_look } else { :all_well }
}

pub fn Comparison.entries_in(self, category: Category) -> List<Entry> {
  @entries.filter(entry => entry.category == category)
}

// Returns the test as your build has it, or else as main does.
pub fn Comparison.test_of(self, entry: Entry) -> read Test {
  if entry.yours is some(position) { return @yours[position] }
  @main[entry.main else panic("an entry has a test from at least one build")]
}
