// Who may do what. Queries and mutations get their rows from these functions, and don't test the
// user themselves.
import calls
import server/backend { User }
import ./records { Batch }
import ./state { State }

// Everyone who is signed in works on the same batches.
pub fn batches(db: State, _user: User) -> List<(Text, Batch)> { db.batches.all().to_list() }

pub fn batch(db: State, _user: User, id: Str) -> Batch {
  db.batches.get(id) else fail calls.not_found("There's no such batch.")
}
