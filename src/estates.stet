// Starting an estate, and finding the ones that someone has a part in.
import calls
import server/backend { Tx, User }
import ./access
import ./state { Estate, State, Title }

const max_estates = 20

pub data Summary { key id: Text, name: Text }

export query mine(user: User, db: State) -> List<Summary> {
  access.estates(db, user).map(((id, estate)) => Summary { id, name: estate.name })
}

export mutation start(user: User, edit db: State, edit tx: Tx, name: Title) -> Text {
  if db.estates.count_by(it => it.executor, user.id) >= max_estates {
    fail calls.invalid("One account can be the executor of up to {max_estates} estates.")
  }

  id = tx.new_id()
  db.estates.insert(id, Estate { executor_id: user.id, name })
  id
}
