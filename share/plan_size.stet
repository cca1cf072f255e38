// The most tests that a plan may have.
pub const max_plan_size = 4
