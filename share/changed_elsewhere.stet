// What a curator is told if a colleague's change has stopped hers. Either the page or the server
// may be the first to notice.
pub const rows_have_changed =
  "One of these rows has changed since you saw it, so nothing was merged. Look at them again."

pub const report_has_changed =
  "The report has changed, so it wasn't reopened. Read the new one first."
