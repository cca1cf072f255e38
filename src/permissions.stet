// Asking for permission to mark a specimen, and giving or refusing it.
import calls { Seen }
import server/backend { Staff, Tx, User }
import ../share/too_late { Shown }
import ./access
import ./consent
import ./history
import ./mineral_tests
import ./plans
import ./prospects { Offer }
import ./readiness
import ./records { NamedTest }
import ./reference { Test }
import ./saying_no
import ./stances
import ./state { State }

export mutation ask(staff: Staff, edit db: State, edit tx: Tx, specimen_id: Text, test_id: Text) {
  specimen = access.specimen(db, User.of_staff(staff), specimen_id)
  test = mineral_tests.find(db, test_id)
  check_is_open_question(db, specimen_id, test_id)
  match readiness.standing(db, specimen.id, test, tx.now) {
    :asked => return
    :allowed(_) | :planned(_) => fail calls.invalid("The owner has already allowed that test.")
    :refused =>
      fail calls.invalid("The owner has refused that test, and only they can change that.")
    else => {}
  }

  stances.set(edit db, edit tx, (specimen_id, test_id), test, :asked)
  history.record(edit db, edit tx, specimen, :asked(test.terms.name))
}

// Asks about the tests of a suggested plan, with one mail. It passes over any that have been asked
// for or allowed already.
export mutation ask_together(
  staff: Staff,
  edit db: State,
  edit tx: Tx,
  specimen_id: Text,
  test_ids: List<Text>,
) {
  specimen = access.specimen(db, User.of_staff(staff), specimen_id)
  tests = unasked(db, specimen.id, test_ids, tx.now)
  if tests.is_empty() { return }
  stances.set_each(edit db, edit tx, specimen.id, tests, :asked)
  history.record(edit db, edit tx, specimen, :asked_together(tests.map(NamedTest.of)))
}

fn unasked(db: State, specimen_id: Str, test_ids: [Text], now: Moment) -> List<Test> {
  claim if succeeds {
    every test in result {
      plans.may_be_planned(db, specimen_id, test)
        and db.consents.row((specimen_id, test.id))?.stance != :refused
    }
  }

  tests = plans.checked_tests(db, specimen_id, test_ids)
  for test in tests {
    if db.consents.get((specimen_id, test.id))?.stance == :refused {
      fail calls.invalid("The owner has refused {test.terms.name}, and only they can change that.")
    }
  }

  tests.filter(test => {
    readiness.standing(db, specimen_id, test, now) is not :asked | :allowed(_) | :planned(_)
  })
}

// The owner agrees to the terms and the figures that they saw, so it's refused if any has changed.
export mutation allow(user: User, edit db: State, edit tx: Tx, seen: Seen<Offer>) {
  Offer { specimen_id, test_id, .. } = seen.value
  specimen = access.own_specimen(db, user, specimen_id)
  test = mineral_tests.find(db, test_id)
  check_is_open_question(db, specimen_id, test_id)
  seen.check_unchanged(prospects.one(db, specimen, test, tx.now).offer)
  stances.set(edit db, edit tx, (specimen_id, test_id), test, :allowed)
  history.record(edit db, edit tx, specimen, :allowed(test.terms))
}

// This also takes back a permission. It's a no, as saying_no.stet explains.
export mutation refuse(
  user: User,
  edit db: State,
  edit tx: Tx,
  specimen_id: Text,
  test_id: Text,
  last_seen: Text? = none,
) -> List<Text> {
  specimen = access.own_specimen(db, user, specimen_id)
  test = mineral_tests.find(db, test_id)
  shown = Shown { test_ids: [test_id], last_seen }
  saying_no.check_can_refuse(db, specimen_id, test_id, shown)
  saying_no.refuse(edit db, edit tx, specimen, [test], :refused(test.terms.name))
  saying_no.tried_since(db, specimen_id, shown)
}

fn check_is_open_question(db: State, specimen_id: Str, test_id: Str) {
  readiness.check_can_try(db, specimen_id, test_id)
  if not consent.requires_permission(
    db.consents.get((specimen_id, test_id)),
    mineral_tests.find(db, test_id),
  ) {
    fail calls.invalid("That test leaves no mark, so it needs no permission.")
  }
}
