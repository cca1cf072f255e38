// Either the page or the server may be the first to notice.
pub const rows_have_changed =
  "One of these rows has changed since you saw it, so nothing was merged. Look at them again."
