// What a triager is told, both on Team and if they ask anyway.
pub const only_admins_invite = "Only an admin can invite people."
