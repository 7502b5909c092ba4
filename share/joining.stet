// Whether people can create their own accounts. They can't here, since everyone on the team sees
// which groups are hard up and when. Officers and admins invite each person.
pub const anyone_may_join = false
