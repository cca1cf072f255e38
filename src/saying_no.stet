// What's common to an owner's three ways of saying no: `permissions.refuse`, `plans.take_back` and
// `closing.withdraw`.
//
// A no has to count even if it comes from a screen that's out of date. So none of them takes a
// `Seen`, and each returns the names of the tests that it was too late for. They keep their
// addresses and take a `Shown` field by field, since the server would refuse a call in any other
// form from a page that was opened before the last release.
import calls
import server/backend { Tx }
import ../share/too_late { Shown, too_late_for }
import ./access { Visible }
import ./history
import ./readiness
import ./records { Event }
import ./reference { Test }
import ./stances
import ./state { State }

// The names of the shown tests that have been tried since the screen was drawn, whatever they gave.
pub fn tried_since(db: State, specimen_id: Str, shown: Shown) -> List<Text> {
  tried = db.tests.all().values().filter(test => {
    shown.test_ids.has(test.id)
      and db.trials.get((specimen_id, test.id)) is some(latest)
      and latest.id > (shown.last_seen else "")
  })

  tried.map(test => test.terms.name)
}

// Fails if the test is under way or has a clear result, which leaves nothing to refuse.
pub fn check_can_refuse(db: State, specimen_id: Str, test_id: Str, shown: Shown) {
  reason = readiness.already_tried(db, specimen_id, test_id) else return
  tried = tried_since(db, specimen_id, shown)
  fail calls.invalid(if tried.is_empty() { reason } else { too_late_for(tried, reason) })
}

// A repeated refusal is saved too, and so stops a yes that's on its way.
pub fn refuse(edit db: State, edit tx: Tx, specimen: Visible, tests: [Test], take event: Event) {
  is_repeat = tests.all(test => db.consents.get((specimen.id, test.id))?.stance == :refused)
  stances.set_each(edit db, edit tx, specimen.id, tests, :refused)
  record(edit db, edit tx, specimen, event, is_repeat)
}

// The daily limit must never keep an owner from saying no, so only a repeat counts toward it.
pub fn record(
  edit db: State,
  edit tx: Tx,
  specimen: Visible,
  take event: Event,
  is_repeat: Bool = false,
) {
  history.record(edit db, edit tx, specimen, event, is_counted: is_repeat)
}
