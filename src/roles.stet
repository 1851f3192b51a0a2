// The library keeps a member's role as a number, which is 0 for everyone who joins.
pub const mentor_role = 1

// A higher role counts too, as it does for the routes that take an `http.Staff`.
pub fn is_mentor(role: Int) -> Bool { role >= mentor_role }
