// Groups the new failures by their likely cause.
import ./causes { Cause }
import ./comparison { Comparison, Entry }
import ./gists
import ./leads { Changes, Lead }
import ./results { Test }

// `example` is the first test's message, with its details left in. `blocked_count` is how many
// more tests these failures kept from running.
pub data Group { cause: Cause, example: Text, failures: List<Entry>, blocked_count: Int = 0 }

fn Group.test_count(self) -> Int { @failures.size + @blocked_count }

// The groups that explain the most tests come first.
pub fn group_new_failures(comparison: Comparison) -> List<Group> {
  // The groups hold each new failure exactly once, and nothing else.
  claim every entry: Entry {
    result.sum(group => group.failures.count_of(entry))
      == if entry.category == :new_failure { comparison.entries.count_of(entry) } else { 0 }
  }

  // So that no cause is counted twice or for nothing, none is empty or repeats another's cause.
  claim every group in result { not group.failures.is_empty() }
  claim every group in result { result.count(other => other.cause == group.cause) == 1 }

  blocked = comparison.entries_in(:blocked).group_by(entry => entry.blocker)
  var groups = List<Group>(), positions = Map<Cause, Size>()
  entries = comparison.entries_in(:new_failure)
  found = causes_of(entries.map(entry => comparison.test_of(entry)))
  for index, entry in entries {
    invariant every wanted: Entry {
      groups.sum(group => group.failures.count_of(wanted)) == entries[..index].count_of(wanted)
    }

    invariant every group in groups { not group.failures.is_empty() }
    invariant every _, at in positions { at < groups.size }
    invariant every known: Cause {
      groups.count(group => group.cause == known) == Int(positions.has(known))
    }

    cause = found[index]
    position = positions.get_or_insert(cause, groups.size)
    if position == groups.size {
      example = gists.gist_of(causes.first_failure(comparison.test_of(entry))).line
      groups.push(Group { cause, example, failures: [] })
    }

    groups[position].failures.push(entry)
    if blocked.get(entry.yours) is some(tests) { groups[position].blocked_count += tests.size }
  }

  groups.sort_by(group => -group.test_count())
  groups
}

// A parameter is only hidden in a message that no other test has. If others have it too, as with
// "postgres is down" from saves[postgres], then that word is part of the cause.
fn causes_of(tests: [Test]) -> List<Cause> {
  var found = tests.map(test => causes.cause_of(test, causes.first_failure(test)))
  var counts = Map<Cause, Int>()
  for cause in found { counts.increment(cause) }
  for index, edit cause in found {
    if counts[cause] == 1 { cause = cause.without_parameters(tests[index]) }
  }

  found
}

// One group, or several whose tests all have one lead. `lead` is the first part's.
pub data LikelyCause { lead: GroupLead?, parts: List<Group> }

// The causes that explain the most tests come first. Otherwise the groups keep their order.
pub fn join_by_lead(
  take groups: List<Group>,
  comparison: Comparison,
  changes: Changes,
) -> List<LikelyCause> {
  // No group is split, lost or repeated, so each new failure is still in exactly one.
  claim every group: Group {
    result.sum(cause => cause.parts.count_of(group)) == (old groups).count_of(group)
  }

  claim every cause in result { not cause.parts.is_empty() }

  var joined = List<LikelyCause>(), positions = Map<Lead, Size>()
  for done, group in take groups {
    invariant every wanted: Group {
      joined.sum(cause => cause.parts.count_of(wanted)) == (old groups)[..done].count_of(wanted)
    }

    invariant every cause in joined { not cause.parts.is_empty() }

    lead = lead_of(group, comparison, changes)
    position = if lead is some(found) and found.count == group.failures.size {
      positions.get_or_insert(found.lead, joined.size)
    } else {
      joined.size
    }

    if position == joined.size { joined.push(LikelyCause { lead, parts: [] }) }
    joined[position].parts.push(group)
  }

  joined.sort_by(cause => -cause.parts.sum(group => group.test_count()))
  joined
}

// A group's lead, and how many of its tests have it.
pub data GroupLead { lead: Lead, count: Int }

// Prefers an added line, then the commonest lead, and then the earliest test's.
fn lead_of(group: Group, comparison: Comparison, changes: Changes) -> GroupLead? {
  // The lead is that of just as many of the group's tests as it says.
  claim if result is some(found) {
    found.count > 0
      and found.count
        == group.failures.count(entry => changes.lead_of(comparison.test_of(entry)) == found.lead)
  }

  var counts = Map<Lead, Int>()
  for done, entry in group.failures {
    invariant every _, count in counts { count > 0 }
    invariant every lead: Lead {
      (counts.get(lead) else 0)
        == group.failures[..done].count(each => changes.lead_of(comparison.test_of(each)) == lead)
    }

    counts.increment(changes.lead_of(comparison.test_of(entry)) else continue)
  }

  found = counts.map((lead, count) => GroupLead { lead, count })
  try found.max_by(each => (each.lead.is_added, each.count))
}
