// Either the page or the server may be the first to notice.
pub const report_has_changed =
  "The report has changed, so it wasn't reopened. Read the new one first."
