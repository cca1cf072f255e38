// Who is looking at a specimen's page.

// A curator may own a specimen herself, and then has both sides' buttons.
pub data Viewer { is_owner: Bool, is_curator: Bool }
