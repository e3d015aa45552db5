// Who may do what. Queries and mutations get their rows from these functions, and don't test the
// user themselves.
import server/backend { User }
import ./records { Batch }
import ./state { State }

// Everyone who is signed in works on the same batches.
pub fn batches(db: State, _user: User) -> List<(Text, Batch)> { db.batches.all().to_list() }
