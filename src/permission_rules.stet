// The conditions that `State.rules` puts on asking for permission, giving it and using it.
import server/members { Members }
import ../share/permission { permission_days }
import ./rule_facts { is_new_attempt, is_open, is_pending, is_striking_out }
import ./state { State }

pub fn only_owner_answers(before: State, after: State, user_id: Str, now: Moment) -> Bool {
  after.consents.all_changes(before.consents, (key, old_word, new_word) => {
    word = new_word else return false
    is_owner = before.specimens.get(key.0)?.owner == user_id
    match word.stance {
      :allowed =>
        is_owner and word.at == now and before.tests.get(key.1)?.revision == word.test_revision
      :refused => is_owner
      :asked | :ended => old_word?.stance != :refused
    }
  })
}

pub fn starts_with_permission(before: State, after: State, now: Moment) -> Bool {
  after.trials.all_changes(before.trials, (key, old_trial, new_trial) => {
    if not is_new_attempt(old_trial, new_trial) { return true }
    test = after.tests.get(key.1) else return false
    latest = before.consents.get(key)
    if test.terms.mark is none { return latest?.stance is not some(:refused | :asked) }

    latest is some(word)
      and word.stance == :allowed
      and word.test_revision == test.revision
      and now < word.at + 24h * permission_days
      and new_trial?.progress == :under_way
      and after.consents.get(key)?.stance == :ended
  })
}

// Otherwise one change could drop the question, and the next go ahead without an answer.
pub fn keeps_requests_waiting(before: State, after: State) -> Bool {
  after.consents.all_changes(before.consents, (key, old_word, new_word) => {
    if old_word?.stance != :asked or new_word?.stance != :ended { return true }
    (old_trial, new_trial) = (before.trials.get(key), after.trials.get(key))
    is_corrected = old_trial?.progress != new_trial?.progress
      and not is_new_attempt(old_trial, new_trial)
      and not is_striking_out(old_trial, new_trial)
    is_corrected or after.withdrawals.has(key.0) or after.reports.has(key.0)
  })
}

// A yes only stands for an owner's wishes while they're free to take it back.
pub fn starts_only_while_owner_can_answer(before: State, after: State, accounts: Members) -> Bool {
  after.trials.all_changes(before.trials, (key, _, trial) => {
    if trial?.progress != :under_way { return true }
    specimen = after.specimens.get(key.0) else return false
    accounts.get(specimen.owner)?.disabled != true
  })
}

// An owner is only shown a test that could be tried, so they couldn't take back a yes to any other.
pub fn asks_and_allows_only_while_open(before: State, after: State) -> Bool {
  after.consents.all_changes(before.consents, (key, _, word) => {
    not is_pending(word)
      or (is_open(after, key) and after.trials.get(key)?.progress is none | some(:unclear))
  })
}

pub fn results_end_permissions(before: State, after: State) -> Bool {
  after.trials.all_changes(before.trials, (key, old_trial, new_trial) => {
    is_striking_out(old_trial, new_trial) or not is_pending(after.consents.get(key))
  })
}
