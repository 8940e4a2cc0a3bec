// The roles of the people who have accounts.
import error

pub const resident_role = 0

// Staff keep the register of dwellings, and mail the letters.
pub const staff_role = 1

// An admin is staff too.
pub const admin_role = 2

// Call this before a write, so that it covers a repeated request. If `State.rules` needs an admin,
// call it in the change too, since that's where the rule's proof looks.
pub fn check_is_admin(role: Int) {
  if role < admin_role { fail error.forbidden("only an admin may do that") }
}
