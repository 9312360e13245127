// Noting that an heir has opened an estate, so that its executor can tell who may never have heard.
import server/backend { User }
import ./access
import ./state { State }

// A query can't save anything, so the page calls this when an heir first opens an estate.
export mutation note(user: User, edit db: State, estate_id: Text) {
  db.visits.put((estate_id, access.viewer(db, user, estate_id).as_heir()), ())
}
