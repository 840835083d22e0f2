// Whether people can create their own accounts. If not, a custodian has to invite each of them.
// In a lottery a second account is a second chance, so they can't.
pub const anyone_may_join = false
