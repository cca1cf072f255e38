// The conditions that `State.rules` puts on whose a specimen is.
import ./state { State }

pub fn only_owner_edits(before: State, after: State, user_id: Str) -> Bool {
  after.specimens.all_changes(before.specimens, (_, old_row, new_row) => {
    new_row?.owner == user_id and (old_row is none or old_row?.owner == user_id)
  })
}

// A private row can be opened by whoever it names as its owner.
pub fn files_under_owner(before: State, after: State) -> Bool {
  after.history.all_changes(before.history, (key, _, entry) => {
    entry is none or entry?.owner == after.specimens.get(key.0)?.owner
  })
    and after.reports.all_changes(before.reports, (id, _, report) => {
      report is none or report?.owner == after.specimens.get(id)?.owner
    })
}
