// What a curator does at the bench: starting tests, entering results, and correcting her mistakes.
import calls { Seen }
import server/backend { Staff, Tx, User }
import ./access { Visible }
import ./history
import ./mineral_tests
import ./readiness
import ./records { Event, Progress, Trial, UnclearAttempt }
import ./reference { Test }
import ./slots { Slot }
import ./stances
import ./state { State }

// The curator does this before she touches the specimen. It uses up the owner's permission.
export mutation start(staff: Staff, edit db: State, edit tx: Tx, seen: Seen<Slot>) {
  Slot { specimen_id, test_id, .. } = seen.value
  specimen = access.specimen(db, User.of_staff(staff), specimen_id)
  test = mineral_tests.find(db, test_id)
  readiness.check_can_start(db, tx, specimen, test)
  seen.check_unchanged(Slot.of(db, specimen, test))

  add_attempt(edit db, edit tx, (specimen_id, test_id), :under_way)
  stances.set(edit db, edit tx, (specimen_id, test_id), test, :ended)
  history.record(edit db, edit tx, specimen, :started(test.terms.name))
}

// Enters a result or corrects one. `outcome_id` is none if there was no clear result.
export mutation enter_result(
  staff: Staff,
  edit db: State,
  edit tx: Tx,
  seen: Seen<Slot>,
  outcome_id: Int?,
) {
  Slot { specimen_id, test_id, .. } = seen.value
  specimen = access.specimen(db, User.of_staff(staff), specimen_id)
  test = mineral_tests.find(db, test_id)
  seen.check_unchanged(Slot.of(db, specimen, test))

  if db.trials.get((specimen_id, test_id)) is some(trial) and takes_result(trial) {
    set_result(edit db, edit tx, specimen, test, trial, outcome_id)
  } else {
    add_harmless_attempt(edit db, edit tx, specimen, test, outcome_id)
  }
}

// An unclear test is offered again. Unless it was started, nothing tells a correction of it from a
// second attempt, so it's taken as one.
fn takes_result(trial: Trial) -> Bool { trial.was_started or trial.progress != :unclear }

// Gives a started attempt its result, or corrects one. That needs no permission, since the specimen
// isn't touched again.
fn set_result(
  edit db: State,
  edit tx: Tx,
  specimen: Visible,
  test: Test,
  trial: Trial,
  outcome_id: Int?,
) {
  check_has_no_report(db, specimen.id)
  progress = as_progress(test, outcome_id)
  if trial.progress == progress { return }
  was_started = trial.was_started or trial.progress == :under_way
  edited = Trial { ..trial, progress, was_started, revision: trial.revision + 1 }
  db.trials.put((specimen.id, test.id), edited)
  history.record(edit db, edit tx, specimen, result_event(test, trial.progress, progress))
  end_permission(edit db, edit tx, specimen, test)
}

// A harmless test has no start, so its result is a new attempt.
fn add_harmless_attempt(
  edit db: State,
  edit tx: Tx,
  specimen: Visible,
  test: Test,
  outcome_id: Int?,
) {
  readiness.check_needs_no_start(db, specimen.id, test)
  progress = as_progress(test, outcome_id)
  add_attempt(edit db, edit tx, (specimen.id, test.id), progress)
  history.record(edit db, edit tx, specimen, :entered(test.terms.name, progress.in_words(test)))
  end_permission(edit db, edit tx, specimen, test)
}

// The owner is no longer offered a test that has its result, so couldn't take back a yes to it.
fn end_permission(edit db: State, edit tx: Tx, specimen: Visible, test: Test) {
  key: (Text, Text) = (specimen.id, test.id)
  if db.consents.get(key)?.stance is some(:asked | :allowed) {
    stances.set(edit db, edit tx, key, test, :ended)
  }
}

// Any latest attempt has to be an unclear one, as `readiness.check_can_try` makes sure.
fn add_attempt(edit db: State, edit tx: Tx, key: (Text, Text), progress: Progress) {
  var trial = Trial { id: tx.new_id(), progress, was_started: progress == :under_way }
  if db.trials.get(key) is some(latest) {
    trial.revision = latest.revision + 1
    trial.earlier = latest.earlier
    trial.earlier.push(UnclearAttempt { id: latest.id, was_started: latest.was_started })
  }

  db.trials.put(key, trial)
}

// For a latest attempt that wasn't really made, as when its result was meant for another specimen.
export mutation strike_out(staff: Staff, edit db: State, edit tx: Tx, seen: Seen<Slot>) {
  Slot { specimen_id, test_id, .. } = seen.value
  specimen = access.specimen(db, User.of_staff(staff), specimen_id)
  test = mineral_tests.find(db, test_id)
  seen.check_unchanged(
    Slot.of(db, specimen, test),
    message: "That test or its result has changed, so nothing was struck out.",
  )

  key = (specimen_id, test_id)
  latest = db.trials.get(key) else return
  check_has_no_report(db, specimen_id)
  var earlier = copy latest.earlier
  match earlier.pop() {
    some(UnclearAttempt { id, was_started }) => db.trials.put(key, Trial {
      id,
      progress: :unclear,
      was_started,
      earlier,
      revision: latest.revision + 1,
    })
    none => db.trials.remove(key)
  }

  history.record(edit db, edit tx, specimen, :struck_out(test.terms.name))
}

fn check_has_no_report(db: State, specimen_id: Str) {
  if db.reports.has(specimen_id) {
    fail calls.invalid("This specimen's report rests on that result. Reopen it first.")
  }
}

fn as_progress(test: Test, outcome_id: Int?) -> Progress {
  id = outcome_id else return :unclear
  if not test.lists(id) { fail calls.invalid("That isn't one of this test's results.") }
  :gave(id)
}

fn result_event(test: Test, was: Progress, progress: Progress) -> Event {
  if was == :under_way { return :entered(test.terms.name, progress.in_words(test)) }
  :corrected(test.terms.name, was.in_words(test), progress.in_words(test))
}
