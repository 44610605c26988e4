// What stands in for a person's name where a prospect has no asker. Nobody may be called either.

pub const nobody = "Nobody"
pub const row_name = "No asker"
