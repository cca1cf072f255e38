// Asking for permission to mark a specimen, and giving or refusing it.
import calls { Seen }
import server/backend { Staff, Tx, User }
import ./access
import ./allowance
import ./consent { Consent, Stance }
import ./history
import ./mineral_tests
import ./plans
import ./prospects { Prospect }
import ./reference { Test }
import ./state { State }
import ./trials

export mutation ask(staff: Staff, edit db: State, edit tx: Tx, specimen_id: Text, test_id: Text) {
  specimen = access.specimen(db, User.of_staff(staff), specimen_id)
  test = mineral_tests.find(db, test_id)
  check_is_open_question(db, specimen_id, test_id)
  match plans.standing(db, specimen.id, test, tx.now) {
    :asked => return
    :allowed(_) | :planned(_) => fail calls.invalid("The owner has already allowed that test.")
    :refused =>
      fail calls.invalid("The owner has refused that test, and only they can change that.")
    else => {}
  }

  set_stance(edit db, edit tx, (specimen_id, test_id), test, :asked)
  history.record(edit db, edit tx, specimen, :asked(test.terms.name))
}

// Asks about the tests of a suggested plan, with one mail. It passes over any that have been asked
// for or allowed already.
export mutation ask_together(
  staff: Staff,
  edit db: State,
  edit tx: Tx,
  specimen_id: Text,
  test_ids: List<Text>,
) {
  specimen = access.specimen(db, User.of_staff(staff), specimen_id)
  var unasked = List<Test>()
  for test in plans.checked_tests(db, specimen_id, test_ids) {
    match plans.standing(db, specimen.id, test, tx.now) {
      :asked | :allowed(_) | :planned(_) => {}
      :refused => fail calls.invalid(
        "The owner has refused {test.terms.name}, and only they can change that."
      )
      else => unasked.push(test)
    }
  }

  if unasked.is_empty() { return }
  for test in unasked {
    set_stance(edit db, edit tx, (specimen_id, test.id), test, :asked)
  }

  history.record(edit db, edit tx, specimen, :asked_together(unasked.map(it => it.terms.name)))
}

// The owner agrees to the terms and the figures that they saw, so it's refused if any has changed.
export mutation allow(user: User, edit db: State, edit tx: Tx, seen: Seen<Prospect>) {
  (specimen_id, test_id) = (seen.value.slot.specimen_id, seen.value.slot.test_id)
  specimen = access.own_specimen(db, user, specimen_id)
  test = mineral_tests.find(db, test_id)
  check_is_open_question(db, specimen_id, test_id)
  seen.check_unchanged(prospects.one(db, specimen, test, tx.now))
  set_stance(edit db, edit tx, (specimen_id, test_id), test, :allowed)
  history.record(edit db, edit tx, specimen, :allowed(test.terms))
}

// This also takes back a permission. It has no `Seen`, since a no has to count even if it comes
// from a screen that's out of date. A repeated no is saved too, and so stops a yes that's on its
// way.
export mutation refuse(user: User, edit db: State, edit tx: Tx, specimen_id: Text, test_id: Text) {
  specimen = access.own_specimen(db, user, specimen_id)
  test = mineral_tests.find(db, test_id)
  if trials.already_tried(db, specimen_id, test_id) is some(reason) { fail calls.invalid(reason) }
  if db.consents.get((specimen_id, test_id))?.stance == :refused { allowance.spend(edit db, tx) }
  set_stance(edit db, edit tx, (specimen_id, test_id), test, :refused)
  history.record(edit db, edit tx, specimen, :refused(test.terms.name))
}

fn check_is_open_question(db: State, specimen_id: Str, test_id: Str) {
  trials.check_can_try(db, specimen_id, test_id)
  if not consent.is_needed(
    db.consents.get((specimen_id, test_id)),
    mineral_tests.find(db, test_id),
  ) {
    fail calls.invalid("That test leaves no mark, so it needs no permission.")
  }
}

pub fn set_stance(
  edit db: State,
  edit tx: Tx,
  key: (Text, Text),
  test: Test,
  stance: Stance,
  is_planned: Bool = false,
) {
  id = tx.new_id()
  latest = db.consents.get(key)
  if latest?.id == id { panic("an id is never given twice") }

  // A full server still lets a curator start a test, so it has to let the owner stop her.
  if latest?.stance == :allowed and stance != :allowed { tx.allow_when_full() }
  plans.make_way(edit db, key, stance)
  db.consents.put(key, Consent { id, stance, test_revision: test.revision, at: tx.now, is_planned })
}
