// The conditions that `State.rules` puts on every change. They're written apart from the checks
// that the mutations make, so that a mistake in one is caught by the other.
import unicode
import server/members { Members }
import ../share/permission { permission_days }
import ./consent { Consent }
import ./records { Progress, Trial, UnclearAttempt }
import ./state { State }

pub fn leaves_table_alone(before: State, after: State) -> Bool {
  after.tests.all_changes(before.tests, (_, _, _) => false)
    and after.minerals.all_changes(before.minerals, (_, _, _) => false)
}

// A permission names a revision, so an earlier one must never come back.
pub fn counts_revisions(before: State, after: State) -> Bool {
  after.tests.all_changes(before.tests, (_, old_test, new_test) => {
    previous = old_test else return true
    edited = new_test else return false
    edited.revision > previous.revision
      or (edited.revision == previous.revision
        and edited.terms == previous.terms
        and edited.is_retired == previous.is_retired)
  })
}

// A result rules minerals out and an unclear attempt doesn't, so the two must never read the same.
// An earlier release may have saved such a result, which can stay as it is.
pub fn tells_results_from_unclear(before: State, after: State) -> Bool {
  after.tests.all_changes(before.tests, (_, old_test, new_test) => {
    test = new_test else return true
    unclear = unicode.name_key(Progress.unclear.in_words(test))
    test.outcomes.all(outcome => {
      unicode.name_key(outcome.label) != unclear or old_test?.outcomes.has(outcome) == true
    })
  })
}

pub fn only_owner_edits(before: State, after: State, user_id: Str) -> Bool {
  after.specimens.all_changes(before.specimens, (_, old_row, new_row) => {
    new_row?.owner == user_id and (old_row is none or old_row?.owner == user_id)
  })
}

// A private row can be opened by whoever it names as its owner.
pub fn files_under_owner(before: State, after: State) -> Bool {
  after.history.all_changes(before.history, (key, _, entry) => {
    entry is none or entry?.owner == after.specimens.get(key.0)?.owner
  })
    and after.reports.all_changes(before.reports, (id, _, report) => {
      report is none or report?.owner == after.specimens.get(id)?.owner
    })
}

pub fn only_owner_answers(before: State, after: State, user_id: Str, now: Moment) -> Bool {
  after.consents.all_changes(before.consents, (key, old_word, new_word) => {
    word = new_word else return false
    is_owner = before.specimens.get(key.0)?.owner == user_id
    match word.stance {
      :allowed =>
        is_owner and word.at == now and before.tests.get(key.1)?.revision == word.test_revision
      :refused => is_owner
      :asked | :ended => old_word?.stance != :refused
    }
  })
}

pub fn starts_with_permission(before: State, after: State, now: Moment) -> Bool {
  after.trials.all_changes(before.trials, (key, old_trial, new_trial) => {
    if not is_new_attempt(old_trial, new_trial) { return true }
    test = after.tests.get(key.1) else return false
    latest = before.consents.get(key)
    if test.terms.mark is none { return latest?.stance is not some(:refused | :asked) }

    latest is some(word)
      and word.stance == :allowed
      and word.test_revision == test.revision
      and now < word.at + 24h * permission_days
      and new_trial?.progress == :under_way
      and after.consents.get(key)?.stance == :ended
  })
}

// Otherwise one change could drop the question, and the next go ahead without an answer.
pub fn keeps_requests_waiting(before: State, after: State) -> Bool {
  after.consents.all_changes(before.consents, (key, old_word, new_word) => {
    if old_word?.stance != :asked or new_word?.stance != :ended { return true }
    (old_trial, new_trial) = (before.trials.get(key), after.trials.get(key))
    is_corrected = old_trial?.progress != new_trial?.progress
      and not is_new_attempt(old_trial, new_trial)
      and not is_striking_out(old_trial, new_trial)
    is_corrected or after.withdrawals.has(key.0) or after.reports.has(key.0)
  })
}

// A yes only stands for an owner's wishes while they're free to take it back.
pub fn starts_only_while_owner_can_answer(before: State, after: State, accounts: Members) -> Bool {
  after.trials.all_changes(before.trials, (key, _, trial) => {
    if trial?.progress != :under_way { return true }
    specimen = after.specimens.get(key.0) else return false
    accounts.get(specimen.owner)?.disabled != true
  })
}

pub fn closed_by_right_person(before: State, after: State, user_id: Str, is_curator: Bool) -> Bool {
  after.reports.all_changes(before.reports, (_, _, _) => is_curator)
    and after.withdrawals.all_changes(
      before.withdrawals,
      (id, _, _) => before.specimens.get(id)?.owner == user_id,
    )
}

// A late call is known by its count, so an earlier one must never come back.
pub fn counts_withdrawals(before: State, after: State) -> Bool {
  after.withdrawals.all_changes(before.withdrawals, (id, _, withdrawal) => {
    withdrawal is none or after.times_withdrawn(id) > before.times_withdrawn(id)
  })
    and after.withdrawal_counts.all_changes(before.withdrawal_counts, (id, _, _) => {
      after.times_withdrawn(id) > before.times_withdrawn(id)
    })
}

pub fn starts_only_while_open(before: State, after: State) -> Bool {
  after.trials.all_changes(before.trials, (key, old_trial, new_trial) => {
    not is_new_attempt(old_trial, new_trial) or (is_open(before, key) and is_open(after, key))
  })
}

// The specimen is being examined, and the museum offers the test.
fn is_open(db: State, key: (Text, Text)) -> Bool {
  not db.withdrawals.has(key.0)
    and not db.reports.has(key.0)
    and db.tests.get(key.1)?.is_retired == false
}

// An owner is only shown a test that could be tried, so they couldn't take back a yes to any other.
pub fn asks_and_allows_only_while_open(before: State, after: State) -> Bool {
  after.consents.all_changes(before.consents, (key, _, word) => {
    not is_pending(word)
      or (is_open(after, key) and after.trials.get(key)?.progress is none | some(:unclear))
  })
}

pub fn results_end_permissions(before: State, after: State) -> Bool {
  after.trials.all_changes(before.trials, (key, old_trial, new_trial) => {
    is_striking_out(old_trial, new_trial) or not is_pending(after.consents.get(key))
  })
}

pub fn closing_ends_permissions(before: State, after: State) -> Bool {
  after.withdrawals.all_changes(before.withdrawals, (id, _, withdrawal) => {
    withdrawal is none or has_nothing_pending(after, id)
  })
    and after.reports.all_changes(before.reports, (id, _, report) => {
      report is none or has_nothing_pending(after, id)
    })
}

fn has_nothing_pending(db: State, specimen_id: Str) -> Bool {
  claim result == every key: (Text, Text) {
    if key.0 == specimen_id { not is_pending(db.consents.row(key)) }
  }

  db.consents.keys_in(:under(specimen_id)).all(key => not is_pending(db.consents.get(key)))
}

// A request that hasn't been answered, or a yes that hasn't been used.
fn is_pending(word: Consent?) -> Bool { word?.stance is some(:asked | :allowed) }

// A result in place of an unclear attempt that was never started counts as a new attempt too. Any
// other change to a trial enters its result, corrects that or strikes it out.
pub fn is_new_attempt(old_trial: Trial?, new_trial: Trial?) -> Bool {
  trial = new_trial else return false
  earlier = old_trial else return true
  if is_striking_out(old_trial, new_trial) { return false }
  if trial.id != earlier.id or trial.earlier.size > earlier.earlier.size { return true }
  match (earlier.progress, trial.progress) {
    (:under_way, _) => false
    (_, :under_way) => true
    (:unclear, :gave(_)) => not earlier.was_started
    else => false
  }
}

pub fn is_striking_out(old_trial: Trial?, new_trial: Trial?) -> Bool {
  trial = new_trial else return true
  old_trial is some(struck) and trial.earlier.size < struck.earlier.size
}

pub fn keeps_other_attempts(before: State, after: State) -> Bool {
  after.trials.all_changes(before.trials, (key, old_trial, new_trial) => {
    if is_striking_out(old_trial, new_trial) {
      comes_next(new_trial, old_trial) and after.consents.get(key) == before.consents.get(key)
    } else if is_new_attempt(old_trial, new_trial) {
      comes_next(old_trial, new_trial)
    } else {
      new_trial?.earlier == old_trial?.earlier
    }
  })
}

// `longer` has all of `shorter`'s attempts, just as they are, and then one more.
fn comes_next(shorter: Trial?, longer: Trial?) -> Bool {
  kept = longer?.earlier else return false
  latest = shorter else return kept.is_empty()
  latest.progress == :unclear
    and kept.last() == UnclearAttempt { id: latest.id, was_started: latest.was_started }
    and kept[..kept.size - 1] == latest.earlier
}

// Otherwise a harmless attempt could pass for a permitted one, and take a result later.
pub fn notes_only_real_starts(before: State, after: State) -> Bool {
  after.trials.all_changes(before.trials, (_, old_trial, new_trial) => {
    trial = new_trial else return true
    if is_striking_out(old_trial, new_trial) { return true }
    if not trial.was_started or trial.progress == :under_way { return true }
    old_trial is some(earlier)
      and earlier.id == trial.id
      and (earlier.was_started or earlier.progress == :under_way)
  })
}
