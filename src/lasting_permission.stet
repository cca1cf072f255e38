// Two kinds of harm that an owner must never meet, whatever the rules say. `State.rules` has them
// proved of every change. None of this is built.
import ./evidence
import ./state { State }

// There's a yes to the test as it's worded now, which could be used if it hasn't run out.
spec fn has_yes(db: State, key: (Text, Text)) -> Bool {
  db.consents.row(key) is some(word)
    and word.stance == :allowed
    and db.tests.row(key.1)?.revision == word.test_revision
}

// The test is on the owner's screen, with its button to take a yes back.
spec fn is_offered(db: State, key: (Text, Text)) -> Bool {
  db.withdrawals.row(key.0) is none
    and db.reports.row(key.0) is none
    and db.tests.row(key.1)?.is_retired == false
    and db.trials.row(key)?.progress is none | some(:unclear)
}

// An owner never has a yes out that they can't see and take back. Nor is one waiting for a later
// revision of its test.
pub spec fn hides_no_yes(db: State) -> Bool {
  every key: (Text, Text) {
    if db.consents.row(key) is some(word) and word.stance == :allowed {
      db.tests.row(key.1) is some(test)
        and word.test_revision <= test.revision
        and (word.test_revision < test.revision or is_offered(db, key))
    }
  }
}

pub proof fn new_museum_hides_no_yes() { claim hides_no_yes(State {}) }

// Once a yes has ended, only the owner's own new answer puts one there.
pub spec fn revives_no_yes(before: State, after: State, user_id: Str, now: Moment) -> Bool {
  every key: (Text, Text) {
    if has_yes(after, key) and not has_yes(before, key) {
      before.specimens.row(key.0)?.owner == user_id and after.consents.row(key)?.at == now
    }
  }
}

spec fn has_yes_in_plan(db: State, key: (Text, Text)) -> Bool {
  has_yes(db, key)
    and db.consents.row(key)?.is_planned == true
    and evidence.is_in_plan(db, key.0, key.1)
}

// Nor does a yes come back that ended with its plan.
pub spec fn revives_no_plan(before: State, after: State, user_id: Str, now: Moment) -> Bool {
  every key: (Text, Text) {
    if has_yes_in_plan(after, key) and not has_yes_in_plan(before, key) {
      before.specimens.row(key.0)?.owner == user_id and after.consents.row(key)?.at == now
    }
  }
}
