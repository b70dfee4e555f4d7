// Groups the new failures by their likely cause.
import ./causes { Cause }
import ./comparison { Comparison, Entry }
import ./traces

// `example` is the first test's message, with its details left in.
pub data Group { cause: Cause, example: Text, failures: List<Entry> }

// The groups that explain the most tests come first.
pub fn group_new_failures(comparison: Comparison) -> List<Group> {
  var groups = List<Group>(), positions = Map<Cause, Size>()
  for entry in comparison.entries_in(:new_failure) {
    test = comparison.test_of(entry)
    failure = causes.first_failure(test)
    cause = causes.cause_of(test, failure)
    position = positions.get_or_insert(cause, groups.size)
    if position == groups.size {
      groups.push(Group { cause, example: traces.gist_of(failure).line, failures: [] })
    }

    groups[position].failures.push(entry)
  }

  groups.sort_by(group => -group.failures.size)
  groups
}
