// The conditions that `State.rules` puts on the tests and the minerals.
import unicode
import ./records { Progress }
import ./state { State }

pub fn leaves_table_alone(before: State, after: State) -> Bool {
  after.tests.all_changes(before.tests, (_, _, _) => false)
    and after.minerals.all_changes(before.minerals, (_, _, _) => false)
}

// A permission names a revision, so an earlier one must never come back.
pub fn counts_revisions(before: State, after: State) -> Bool {
  after.tests.all_changes(before.tests, (_, old_test, new_test) => {
    previous = old_test else return true
    edited = new_test else return false
    edited.revision > previous.revision
      or (edited.revision == previous.revision
        and edited.terms == previous.terms
        and edited.is_retired == previous.is_retired)
  })
}

// A result rules minerals out and an unclear attempt doesn't, so the two must never read the same.
// An earlier release may have saved such a result, which can stay as it is.
pub fn tells_results_from_unclear(before: State, after: State) -> Bool {
  after.tests.all_changes(before.tests, (_, old_test, new_test) => {
    test = new_test else return true
    unclear = unicode.name_key(Progress.unclear.in_words(test))
    test.outcomes.all(outcome => {
      unicode.name_key(outcome.label) != unclear or old_test?.outcomes.has(outcome) == true
    })
  })
}
