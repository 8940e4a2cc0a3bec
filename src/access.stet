// The roles of the people who have accounts.
import error
import server/http { Staff }

pub const resident_role = 0

// Staff keep the register of dwellings, and mail the letters.
pub const staff_role = 1

// An admin is staff too.
pub const admin_role = 2

pub fn check_is_admin(caller: Staff<Text>) {
  if caller.role < admin_role { fail error.forbidden("only an admin may do that") }
}
