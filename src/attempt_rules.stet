// The conditions that `State.rules` puts on a test's attempts.
import ./records { Trial, UnclearAttempt }
import ./rule_facts { is_new_attempt, is_striking_out }
import ./state { State }

// Otherwise a harmless attempt could pass for a permitted one, and take a result later.
pub fn notes_only_real_starts(before: State, after: State) -> Bool {
  after.trials.all_changes(before.trials, (_, old_trial, new_trial) => {
    trial = new_trial else return true
    if is_striking_out(old_trial, new_trial) { return true }
    if not trial.was_started or trial.progress == :under_way { return true }
    old_trial is some(earlier)
      and earlier.id == trial.id
      and (earlier.was_started or earlier.progress == :under_way)
  })
}

pub fn keeps_other_attempts(before: State, after: State) -> Bool {
  after.trials.all_changes(before.trials, (key, old_trial, new_trial) => {
    if is_striking_out(old_trial, new_trial) {
      comes_next(new_trial, old_trial) and after.consents.get(key) == before.consents.get(key)
    } else if is_new_attempt(old_trial, new_trial) {
      comes_next(old_trial, new_trial)
    } else {
      new_trial?.earlier == old_trial?.earlier
    }
  })
}

// `longer` has all of `shorter`'s attempts, just as they are, and then one more.
fn comes_next(shorter: Trial?, longer: Trial?) -> Bool {
  kept = longer?.earlier else return false
  latest = shorter else return kept.is_empty()
  latest.progress == :unclear
    and kept.last() == UnclearAttempt { id: latest.id, was_started: latest.was_started }
    and kept[..kept.size - 1] == latest.earlier
}
