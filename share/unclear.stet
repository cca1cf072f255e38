// What an attempt is said to give if it gave none of its test's results.
pub const no_clear_result = "No clear result"
