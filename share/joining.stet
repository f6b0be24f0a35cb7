// Whether people can create their own accounts. If not, an admin has to invite each of them.
// It's off, since one person with several accounts could bring any bug back from the archive.
// Turning it on breaks a rule in NOTES.md, and so fails the proofs and the tests.
pub const anyone_may_join = false

// What a triager is told, both on Team and if they ask anyway.
pub const only_admins_invite = "Only an admin can invite people."
