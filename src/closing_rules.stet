// The conditions that `State.rules` puts on withdrawing a specimen or reporting on it.
import ./rule_facts { is_new_attempt, is_open, is_pending }
import ./state { State }

pub fn closed_by_right_person(before: State, after: State, user_id: Str, is_curator: Bool) -> Bool {
  after.reports.all_changes(before.reports, (_, _, _) => is_curator)
    and after.withdrawals.all_changes(
      before.withdrawals,
      (id, _, _) => before.specimens.get(id)?.owner == user_id,
    )
}

// A late call is known by its count, so an earlier one must never come back.
pub fn counts_withdrawals(before: State, after: State) -> Bool {
  after.withdrawals.all_changes(before.withdrawals, (id, _, withdrawal) => {
    withdrawal is none or after.times_withdrawn(id) > before.times_withdrawn(id)
  })
    and after.withdrawal_counts.all_changes(before.withdrawal_counts, (id, _, _) => {
      after.times_withdrawn(id) > before.times_withdrawn(id)
    })
}

pub fn starts_only_while_open(before: State, after: State) -> Bool {
  after.trials.all_changes(before.trials, (key, old_trial, new_trial) => {
    not is_new_attempt(old_trial, new_trial) or (is_open(before, key) and is_open(after, key))
  })
}

pub fn closing_ends_permissions(before: State, after: State) -> Bool {
  after.withdrawals.all_changes(before.withdrawals, (id, _, withdrawal) => {
    withdrawal is none or has_nothing_pending(after, id)
  })
    and after.reports.all_changes(before.reports, (id, _, report) => {
      report is none or has_nothing_pending(after, id)
    })
}

fn has_nothing_pending(db: State, specimen_id: Str) -> Bool {
  claim result == every key: (Text, Text) {
    if key.0 == specimen_id { not is_pending(db.consents.row(key)) }
  }

  db.consents.keys_in(:under(specimen_id)).all(key => not is_pending(db.consents.get(key)))
}
