// Who may do what. Queries and mutations get their rows from these functions, and don't test the
// user themselves. Everyone who can sign in is on the agency's team.
import calls
import ./rows { Village }
import ./state { State }

pub fn villages(db: State) -> List<(Text, Village)> { db.villages.all().to_list() }
