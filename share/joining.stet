// Whether people can create their own accounts. If not, a triager has to invite each of them.
// It's off, since one person with several accounts could bring any bug back from the archive.
pub const anyone_may_join = false
