// The tests that the museum can carry out, which are the columns of its table.
import calls { Edit }
import unicode
import server/backend { Staff, Tx, User }
import ../share/test_details { TestDetails, details_of }
import ../share/unclear { no_clear_result }
import ./reference { Outcome, Test }
import ./state { State }

// Gives the oldest first.
export query list(_user: User, db: State) -> List<Test> { db.tests.all().values() }

export mutation add(_staff: Staff, edit db: State, edit tx: Tx, details: TestDetails) -> Text {
  id = tx.new_id()
  check_details(db, id, details)
  db.tests.insert(id, Test { id, terms: details.terms(), outcomes: details.outcomes })
  id
}

export mutation update(
  _staff: Staff,
  edit db: State,
  id: Text,
  change: Edit<TestDetails>,
) -> TestDetails {
  saved = find(db, id)
  details = change.over(details_of(saved))
  check_details(db, id, details)
  for outcome in saved.outcomes {
    if not details.outcomes.any(kept => kept.id == outcome.id) { check_unused(db, id, outcome) }
  }

  terms = details.terms()
  revision = if terms == saved.terms { saved.revision } else { saved.revision + 1 }
  db.tests.put(id, Test { ..saved, terms, outcomes: details.outcomes, revision })
  details
}

// Owners aren't offered a retired test, so they couldn't take back a permission for it. A new
// revision ends those.
export mutation set_retired(_staff: Staff, edit db: State, id: Text, is_retired: Bool) {
  saved = find(db, id)
  if saved.is_retired == is_retired { return }
  db.tests.put(id, Test { ..saved, is_retired, revision: saved.revision + 1 })
}

pub fn find(db: State, id: Str) -> Test {
  test = db.tests.get(id) else fail calls.not_found("There's no such test.")
  if test.id != id { panic("a test is saved under its own id") }
  test
}

fn check_details(db: State, id: Str, details: TestDetails) {
  name = unicode.name_key(details.name)
  if db.tests.all().values().any(it => it.id != id and unicode.name_key(it.terms.name) == name) {
    fail calls.invalid("There's already a test with that name.")
  }

  // A result that an earlier release saved under this name can stay as it is.
  outcomes = details.outcomes
  (reserved, saved) = (unicode.name_key(no_clear_result), db.tests.get(id)?.outcomes)
  if outcomes.any(it => unicode.name_key(it.label) == reserved and saved?.has(it) != true) {
    fail calls.invalid(
      "Every test already has “{no_clear_result}”, so it can't be one of its results."
    )
  }

  if outcomes.size < 2 {
    fail calls.invalid("A test needs at least two possible results.")
  }

  labels = Set.of(outcomes.map(outcome => unicode.name_key(outcome.label)))
  ids = Set.of(outcomes.map(outcome => outcome.id))
  if labels.size < outcomes.size or ids.size < outcomes.size {
    fail calls.invalid("Two of those results are the same.")
  }
}

fn check_unused(db: State, test_id: Str, outcome: Outcome) {
  if db.mineral_with_result(test_id, outcome.id) is some(mineral) {
    fail calls.invalid(
      "“{outcome.label}” can't be removed, since the table has it for {mineral.name}."
    )
  }

  if db.has_specimen_with_result(test_id, outcome.id) {
    fail calls.invalid("“{outcome.label}” can't be removed, since a specimen gave it.")
  }
}
