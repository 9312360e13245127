// An estate's list of heirs.
import calls
import email { Email }
import server/backend { Tx, User }
import ./access
import ./corrections { set_heir }
import ./mail/farewells
import ./plain_text { name_key }
import ./state { Heir, State, UserName, address_key }

const max_heirs = 30

// Only the executor is given `address`, or told that an heir has never opened the estate.
pub data ListedHeir {
  key id: Text,
  name: Text,
  address: Text?,
  is_you: Bool,
  is_invited: Bool,
  has_never_opened: Bool,
  has_finished: Bool,
}

export query list(user: User, db: State, estate_id: Text) -> List<ListedHeir> {
  claim if succeeds and db.estates.row(estate_id)?.executor_id != user.id {
    every heir in result { heir.address is none and not heir.has_never_opened }
  }

  viewer = access.viewer(db, user, estate_id)
  viewer.heirs(db).map(((id, heir)) => ListedHeir {
    id,
    name: heir.name,
    address: viewer.address_of(heir),
    is_you: viewer.heir_id == id,
    is_invited: viewer.invited_heir(db, id) is not none,
    has_never_opened: viewer.is_unopened_by(db, id),
    has_finished: viewer.has_finished(db, id),
  })
}

export mutation add(
  user: User,
  edit db: State,
  edit tx: Tx,
  estate_id: Text,
  name: UserName,
  email: Email,
) {
  executor = access.permit(db, user, estate_id, :prepare)
  heir = new_heir(name, email, executor.heirs(db))
  set_heir(edit db, executor, tx.new_id(), heir)
}

fn new_heir(name: UserName, email: Email, others: [(Text, Heir)]) -> Heir {
  heir = Heir { name, address: address_key("{email}") }
  if others.size >= max_heirs {
    fail calls.invalid("An estate can have up to {max_heirs} heirs.")
  }

  for (_, other) in others { check_distinct(heir, other) }
  heir
}

fn check_distinct(heir: Heir, other: Heir) {
  if heir.address == other.address {
    fail calls.invalid("{other.name} has that address. Each heir needs their own.", field: "email")
  }

  if name_key(heir.name) == name_key(other.name) {
    fail calls.invalid("Another heir has that name. Add a surname or an initial.", field: "name")
  }
}

// An heir can't be edited, so the id says all that the executor saw.
export mutation remove(user: User, edit db: State, edit tx: Tx, estate_id: Text, heir_id: Text) {
  executor = access.permit(db, user, estate_id, :prepare)
  farewells.tell(db, edit tx, executor, [heir_id], :removed)
  set_heir(edit db, executor, heir_id, none)
  db.wish_lists.remove((estate_id, heir_id))
  db.finished.remove((estate_id, heir_id))
  db.visits.remove((estate_id, heir_id))
}
