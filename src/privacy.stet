// Proves that what a user is sent doesn't depend on anyone else's points. Each proof makes one call
// in two worlds, which differ only in their wish lists. Nothing calls this code.
import server/backend { Now, User }
import server/private_rows { Private }
import ./account
import ./belongings
import ./closing
import ./estates
import ./handover
import ./heirs
import ./shares
import ./state { State, WishList }
import ./wishes

// All but the wish lists is the same in both worlds, and so is each list that this user owns. The
// others may have any points, or be missing from one world.
pub spec fn look_alike(a: State, b: State, user_id: Str) -> Bool {
  identical(State { ..a, wish_lists: b.wish_lists }, b) and every key: (Text, Text) {
    identical(own_list(a, user_id, key), own_list(b, user_id, key))
  }
}

spec fn own_list(db: State, user_id: Str, key: (Text, Text)) -> Private<WishList>? {
  if db.wish_lists.row(key)?.owner == user_id { db.wish_lists.row(key) } else { none }
}

type Reply<T, E> = sent(T) | refused(E)

fn reply<T, E>(call: fn() -> T fails E) -> Reply<T, E> {
  :sent(call() catch refusal { return :refused(refusal) })
}

// ## Queries

// Every query that takes the State. Add a case for each new one.
pub type Query =
  | my_name
  | belongings
  | readiness
  | estates
  | overview
  | checklist
  | heirs
  | outcome
  | wishes

pub fn queries_hide_points(
  a: State,
  b: State,
  user: User,
  now: Now,
  query: Query,
  id: Text,
) -> ProofOnly<Bool> fails nothing {
  proved require look_alike(a, b, user.id)
  claim result

  match query {
    :my_name => read_alike(a, b, db => account.my_name(user, db))
    :belongings => read_alike(a, b, db => belongings.list(user, db, id))
    :readiness => read_alike(a, b, db => closing.readiness(user, db, now, id))
    :estates => read_alike(a, b, db => estates.mine(user, db))
    :overview => read_alike(a, b, db => estates.overview(user, db, id))
    :checklist => read_alike(a, b, db => handover.checklist(user, db, id))
    :heirs => read_alike(a, b, db => heirs.list(user, db, id))
    :outcome => read_alike(a, b, db => shares.outcome(user, db, id))
    :wishes => read_alike(a, b, db => wishes.mine(user, db, id))
  }
}

fn read_alike<T, E>(a: State, b: State, query: fn(State) -> T fails E) -> ProofOnly<Bool> {
  (in_a, in_b) = (reply(() => query(a)), reply(() => query(b)))
  proof_only(identical(in_a, in_b))
}
