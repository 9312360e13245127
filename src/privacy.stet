// The privacy proofs, which are in the folder privacy/. Each makes one call in two worlds that
// differ in a secret, and proves that the user is told the same in both. This file lists the calls,
// and has what the proofs share. Nothing calls this code.
part privacy/hidden_estates
part privacy/hidden_offers
part privacy/hidden_points

import calls { Edit, Seen }
import email { Email }
import server/backend { Now, Tx, User }
import server/backend_uploads { SavedFile }
import server/private_rows { Private }
import server/store
import ./access { Viewer }
import ./account
import ./agreements
import ./belongings { Belonging, Description }
import ./closing { Closing }
import ./corrections
import ./estates { Details }
import ./handover
import ./heirs
import ./mail/farewells { Reason }
import ./mail/stage_letters { Letter }
import ./offers { Proposal, Terms }
import ./photos { NewPhoto }
import ./shares
import ./stages
import ./state { Answer, OfferKey, State, Title, UserName, WishList, any_heir }
import ./visits
import ./wishes { Wish }

type Reply<T, E> = sent(T) | refused(E)

fn reply<T, E>(call: fn() -> T fails E) -> Reply<T, E> {
  :sent(call() catch refusal { return :refused(refusal) })
}

// ## Queries

// Every query that takes the State. Add a case for each new one.
pub type Query =
  | my_name
  | belongings
  | readiness
  | record
  | estates
  | overview
  | checklist
  | heirs
  | outcome
  | wishes
  | offers
  | awaiting
  | agreements

fn answer_alike(
  a: State,
  b: State,
  user: User,
  now: Now,
  query: Query,
  id: Text,
) -> ProofOnly<Bool> {
  match query {
    :my_name => read_alike(a, b, db => account.my_name(user, db))
    :belongings => read_alike(a, b, db => belongings.list(user, db, id))
    :readiness => read_alike(a, b, db => closing.readiness(user, db, now, id))
    :record => read_alike(a, b, db => corrections.record(user, db, id))
    :estates => read_alike(a, b, db => estates.mine(user, db))
    :overview => read_alike(a, b, db => estates.overview(user, db, id))
    :checklist => read_alike(a, b, db => handover.checklist(user, db, id))
    :heirs => read_alike(a, b, db => heirs.list(user, db, id))
    :outcome => read_alike(a, b, db => shares.outcome(user, db, id))
    :wishes => read_alike(a, b, db => wishes.mine(user, db, id))
    :offers => read_alike(a, b, db => offers.list(user, db, id))
    :awaiting => read_alike(a, b, db => offers.awaiting(user, db, id))
    :agreements => read_alike(a, b, db => agreements.record(user, db, id))
  }
}

fn read_alike<T, E>(a: State, b: State, query: fn(State) -> T fails E) -> ProofOnly<Bool> {
  (in_a, in_b) = (reply(() => query(a)), reply(() => query(b)))
  proof_only(identical(in_a, in_b))
}

// ## Mutations

// Between them, these three have every mutation of an estate but the closing. Add a case for each
// new one.
pub type ListEdit =
  | add_item(Description)
  | update_item(Text, Edit<Description>)
  | remove_item(Seen<Belonging>)
  | add_heir(UserName, Email)
  | remove_heir(Text)
  | set_photo(NewPhoto, SavedFile)
  | remove_photo(Text, Seen<Text?>)

pub type Mutation =
  | start(Title)
  | describe(Edit<Details>)
  | delete
  | set_done(Text, Text?, Bool)
  | open(Moment)
  | postpone(Moment)
  | pause(Seen<Int>)
  | note_visit
  | save_wishes(Seen<Int>, Edit<List<Wish>>)

pub type OfferCall = make(Terms) | answer(Answer, Seen<Proposal>)

// The saved rows, and the change that's under way, which has the time and makes new ids.
pub data World { db: State, tx: Tx }

fn end_alike<T, E>(
  edit a: World,
  edit b: World,
  mutation: fn(edit World) -> T fails E,
) -> ProofOnly<Bool> {
  in_a = reply(() => mutation(edit a))
  in_b = reply(() => mutation(edit b))
  proof_only(identical(in_a, in_b))
}
