// Who may see and do what. Queries and mutations get their rows from these functions, and don't
// test the user themselves.
import server/backend { User }
import ./state { Estate, State }

// The estates that the user has a part in, with their ids, newest first.
pub fn estates(db: State, user: User) -> List<(Text, Estate)> {
  db.estates.all_with_key(it => it.executor, user.id).reversed().to_list()
}
