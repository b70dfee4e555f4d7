// Groups the new failures by their likely cause.
import ./causes { Cause }
import ./comparison { Comparison, Entry }
import ./traces

// `example` is the first test's message, with its details left in. `blocked_count` is how many
// more tests these failures kept from running.
pub data Group { cause: Cause, example: Text, failures: List<Entry>, blocked_count: Int = 0 }

// The groups that explain the most tests come first.
pub fn group_new_failures(comparison: Comparison) -> List<Group> {
  blocked = comparison.entries_in(:blocked).group_by(entry => entry.blocker)
  var groups = List<Group>(), positions = Map<Cause, Size>()
  for entry in comparison.entries_in(:new_failure) {
    test = comparison.test_of(entry)
    failure = causes.first_failure(test)
    cause = causes.cause_of(test, failure)
    position = positions.get_or_insert(cause, groups.size)
    if position == groups.size {
      groups.push(Group { cause, example: traces.gist_of(failure).line, failures: [] })
    }

    groups[position].failures.push(entry)
    if blocked.get(entry.yours) is some(tests) { groups[position].blocked_count += tests.size }
  }

  groups.sort_by(group => -(group.failures.size + group.blocked_count))
  groups
}
