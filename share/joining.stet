// Whether people can create their own accounts. Any account can read the helpers' leaving dates, so
// a coordinator has to invite each of them.
pub const anyone_may_join = false
