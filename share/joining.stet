// Whether people can create their own accounts. Anyone with an account can read the station's
// defects, so a supervisor has to invite each of them.
pub const anyone_may_join = false
