// Whether people can create their own accounts. Anyone who has one can read the handbook, so a
// commander has to invite each of them.
pub const anyone_may_join = false
