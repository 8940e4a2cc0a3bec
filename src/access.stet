// The roles of the people who have accounts. A resident's role is 0.

// Staff keep the register of dwellings, and mail the letters.
pub const staff_role = 1

// An admin is staff too.
pub const admin_role = 2
