// A stranger can't tell that an estate exists.
part of privacy

// Someone with no part in an estate is told just what they'd be told by a server that's empty.
pub fn queries_hide_estates(
  db: State,
  user: User,
  now: Now,
  query: Query,
  id: Text,
) -> ProofOnly<Bool> fails nothing {
  proved require not access.has_part(db, user, id)
  claim result

  // These two aren't about one estate, and `estates.mine` has a claim of its own.
  if query is :my_name | :estates { return proof_only(true) }
  answer_alike(db, State {}, user, now, query, id)
}
