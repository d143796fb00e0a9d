// Whether people can create their own accounts. One entry can slow a whole oven by days, so the
// book is only for those whom the studio has invited.
pub const anyone_may_join = false
