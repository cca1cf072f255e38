// What a curator does at the bench: starting tests, entering results, and correcting her mistakes.
import calls { Seen }
import server/backend { Staff, Tx, User }
import ./access { Visible }
import ./closing
import ./consent { Standing }
import ./history
import ./mineral_tests
import ./permissions
import ./plans
import ./records { Event, Progress, Trial, UnclearAttempt }
import ./reference { Outcome, Terms, Test }
import ./state { State }
import ./turns { Turn }

// One test on one specimen, as the curator saw it. If a colleague has changed any of this since,
// her own change is refused.
pub data Slot {
  specimen_id: Text,
  test_id: Text,
  terms: Terms,
  outcomes: List<Outcome>,
  trial_id: Text?,
  revision: Int?,
  progress: Progress?,
}

pub fn slot(db: State, specimen: Visible, test: Test) -> Slot {
  trial = db.trials.get((specimen.id, test.id))
  Slot {
    specimen_id: specimen.id,
    test_id: test.id,
    terms: test.terms,
    outcomes: test.outcomes,
    trial_id: trial?.id,
    revision: trial?.revision,
    progress: trial?.progress,
  }
}

// The curator does this before she touches the specimen. It uses up the owner's permission.
export mutation start(staff: Staff, edit db: State, edit tx: Tx, seen: Seen<Slot>) {
  Slot { specimen_id, test_id, .. } = seen.value
  specimen = access.specimen(db, User.of_staff(staff), specimen_id)
  test = mineral_tests.find(db, test_id)
  check_can_try(db, specimen_id, test_id)
  standing = plans.standing(db, specimen_id, test, tx.now)
  if why_not_start(standing) is some(reason) { fail calls.invalid(reason) }
  if standing is :planned(_) and why_wait(turns.of(db, specimen, test_id, tx.now)) is some(reason) {
    fail calls.invalid(reason)
  }

  if tx.members.get(specimen.owner_id)?.disabled == true {
    fail calls.invalid(
      "Don't start. The owner's account is disabled, so they can't change their mind."
    )
  }

  seen.check_unchanged(slot(db, specimen, test))

  add_attempt(edit db, edit tx, (specimen_id, test_id), :under_way)
  permissions.set_stance(edit db, edit tx, (specimen_id, test_id), test, :ended)
  history.record(edit db, edit tx, specimen, :started(test.terms.name))
}

table why_not_start(standing: Standing) -> Str? {
  :allowed(_) or :planned(_) => none
  :not_needed                => "That test leaves no mark, so just enter its result."
  :not_asked or :asked       => "Don't start. The owner hasn't allowed that test."
  :refused                   => "Don't start. The owner has refused that test."
  :expired                   => "Don't start. The owner's permission has run out."
  :plan_ended                => "Don't start. The plan that allowed that test has ended."
  :revised                   => "Don't start. That test has been revised since the owner allowed it."
}

fn why_wait(turn: Turn) -> Text? {
  match turn {
    :next => none
    :not_needed => "Don't start. That test isn't needed now."
    :after_result(test) => "Don't start. {test} is under way."
    :after_free(tests) => "Don't start. The harmless tests come first: {tests.join(", ")}."
    :after_earlier(test) => "Don't start. {test} comes first in the owner's plan."
  }
}

// Enters a result or corrects one. `outcome_id` is none if there was no clear result.
export mutation enter_result(
  staff: Staff,
  edit db: State,
  edit tx: Tx,
  seen: Seen<Slot>,
  outcome_id: Int?,
) {
  Slot { specimen_id, test_id, .. } = seen.value
  specimen = access.specimen(db, User.of_staff(staff), specimen_id)
  test = mineral_tests.find(db, test_id)
  seen.check_unchanged(slot(db, specimen, test))

  key = (specimen_id, test_id)
  if db.trials.get(key) is some(trial) and takes_result(trial) {
    check_has_no_report(db, specimen_id)
    progress = as_progress(test, outcome_id)
    if trial.progress == progress { return }
    was_started = trial.was_started or trial.progress == :under_way
    db.trials.put(key, Trial { ..trial, progress, was_started, revision: trial.revision + 1 })
    history.record(edit db, edit tx, specimen, result_event(test, trial.progress, progress))
  } else {
    check_can_try(db, specimen_id, test_id)
    if not test.leaves_mark() and db.consents.get(key)?.stance == :asked {
      fail calls.invalid("That test is still waiting for the owner's permission.")
    }

    if consent.is_needed(db.consents.get(key), test) {
      fail calls.invalid("That test needs the owner's permission, so start it first.")
    }

    progress = as_progress(test, outcome_id)
    add_attempt(edit db, edit tx, key, progress)
    history.record(edit db, edit tx, specimen, :entered(test.terms.name, progress.in_words(test)))
  }

  // The owner is no longer offered this test, so couldn't take back a yes to a second attempt.
  if db.consents.get(key)?.stance is some(:asked | :allowed) {
    permissions.set_stance(edit db, edit tx, key, test, :ended)
  }
}

// An unclear test is offered again. Unless it was started, nothing tells a correction of it from a
// second attempt, so it's taken as one.
fn takes_result(trial: Trial) -> Bool { trial.was_started or trial.progress != :unclear }

// Any latest attempt has to be an unclear one, as `check_can_try` makes sure.
fn add_attempt(edit db: State, edit tx: Tx, key: (Text, Text), progress: Progress) {
  var trial = Trial { id: tx.new_id(), progress, was_started: progress == :under_way }
  if db.trials.get(key) is some(latest) {
    trial.revision = latest.revision + 1
    trial.earlier = latest.earlier
    trial.earlier.push(UnclearAttempt { id: latest.id, was_started: latest.was_started })
  }

  db.trials.put(key, trial)
}

// For a latest attempt that wasn't really made, as when its result was meant for another specimen.
export mutation strike_out(staff: Staff, edit db: State, edit tx: Tx, seen: Seen<Slot>) {
  Slot { specimen_id, test_id, .. } = seen.value
  specimen = access.specimen(db, User.of_staff(staff), specimen_id)
  test = mineral_tests.find(db, test_id)
  seen.check_unchanged(
    slot(db, specimen, test),
    message: "That test or its result has changed, so nothing was struck out.",
  )

  key = (specimen_id, test_id)
  latest = db.trials.get(key) else return
  check_has_no_report(db, specimen_id)
  var earlier = copy latest.earlier
  match earlier.pop() {
    some(UnclearAttempt { id, was_started }) => db.trials.put(key, Trial {
      id,
      progress: :unclear,
      was_started,
      earlier,
      revision: latest.revision + 1,
    })
    none => db.trials.remove(key)
  }

  history.record(edit db, edit tx, specimen, :struck_out(test.terms.name))
}

// Says why this test can't be tried on this specimen now, whatever its owner says.
pub fn obstacle(db: State, specimen_id: Str, test_id: Str) -> Text? {
  claim (result is none)
    == (db.withdrawals.row(specimen_id) is none
      and db.reports.row(specimen_id) is none
      and db.tests.row(test_id)?.is_retired == false
      and db.trials.row((specimen_id, test_id))?.progress is none | some(:unclear))

  if closing.why_closed(db, specimen_id) is some(reason) { return reason }
  if db.tests.get(test_id)?.is_retired != false { return "The museum no longer offers that test." }
  already_tried(db, specimen_id, test_id)
}

pub fn already_tried(db: State, specimen_id: Str, test_id: Str) -> Text? {
  match db.trials.get((specimen_id, test_id))?.progress {
    some(:under_way) => "That test has already been started."
    some(:gave(_)) => "That test has already been carried out."
    some(:unclear) | none => none
  }
}

pub fn check_can_try(db: State, specimen_id: Str, test_id: Str) {
  if obstacle(db, specimen_id, test_id) is some(reason) { fail calls.invalid(reason) }
}

fn check_has_no_report(db: State, specimen_id: Str) {
  if db.reports.has(specimen_id) {
    fail calls.invalid("This specimen's report rests on that result. Reopen it first.")
  }
}

fn as_progress(test: Test, outcome_id: Int?) -> Progress {
  id = outcome_id else return :unclear
  if not test.lists(id) { fail calls.invalid("That isn't one of this test's results.") }
  :gave(id)
}

fn result_event(test: Test, was: Progress, progress: Progress) -> Event {
  if was == :under_way { return :entered(test.terms.name, progress.in_words(test)) }
  :corrected(test.terms.name, was.in_words(test), progress.in_words(test))
}
