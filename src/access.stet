// Who may do what.

// Head office is the server library's staff, so its routes take a `Staff` caller.
pub const head_office_role = 1
