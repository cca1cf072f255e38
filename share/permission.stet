// How long an owner's permission lasts if it isn't used.
pub const permission_days = 30
