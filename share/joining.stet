// Whether people can create their own accounts. If not, staff have to invite each of them.
// The setting JOIN_DOMAINS narrows this to some addresses.
pub const anyone_may_join = true
