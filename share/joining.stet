// Whether people can create their own accounts. A reading can lead to a hole in the road, so here a
// supervisor has to invite each of them.
pub const anyone_may_join = false
