// Proves that what a user is sent doesn't depend on anyone else's points, on an offer between two
// other heirs, or on an estate that they have no part in. Each proof makes one call in two worlds.
// Nothing calls this code.
import calls { Edit, Seen }
import email { Email }
import server/backend { Now, Tx, User }
import server/backend_uploads { SavedFile }
import server/private_rows { Private }
import server/store
import ./access { Viewer }
import ./account
import ./agreements
import ./belongings { Belonging, Description }
import ./closing { Closing }
import ./corrections
import ./estates { Details }
import ./handover
import ./heirs
import ./mail/farewells { Reason }
import ./mail/stage_letters { Letter }
import ./offers { Proposal, Terms }
import ./photos { NewPhoto }
import ./shares
import ./stages
import ./state { Answer, OfferKey, State, Title, UserName, WishList, any_heir }
import ./visits
import ./wishes { Wish }

// All but the wish lists is the same in both worlds, and so is each list that this user owns. The
// others may have any points, or be missing from one world.
pub spec fn look_alike(a: State, b: State, user_id: Str) -> Bool {
  identical(State { ..a, wish_lists: b.wish_lists }, b) and every key: (Text, Text) {
    identical(own_list(a, user_id, key), own_list(b, user_id, key))
  }
}

spec fn own_list(db: State, user_id: Str, key: (Text, Text)) -> Private<WishList>? {
  if db.wish_lists.row(key)?.owner == user_id { db.wish_lists.row(key) } else { none }
}

type Reply<T, E> = sent(T) | refused(E)

fn reply<T, E>(call: fn() -> T fails E) -> Reply<T, E> {
  :sent(call() catch refusal { return :refused(refusal) })
}

// ## Queries

// Every query that takes the State. Add a case for each new one.
pub type Query =
  | my_name
  | belongings
  | readiness
  | record
  | estates
  | overview
  | checklist
  | heirs
  | outcome
  | wishes
  | offers
  | awaiting
  | agreements

// Each query gives the user the same reply in both worlds, or the same refusal.
pub fn queries_hide_points(
  a: State,
  b: State,
  user: User,
  now: Now,
  query: Query,
  id: Text,
) -> ProofOnly<Bool> fails nothing {
  proved require look_alike(a, b, user.id)
  claim result

  answer_alike(a, b, user, now, query, id)
}

// Someone with no part in an estate is told just what they'd be told by a server that's empty.
pub fn queries_hide_estates(
  db: State,
  user: User,
  now: Now,
  query: Query,
  id: Text,
) -> ProofOnly<Bool> fails nothing {
  proved require not access.has_part(db, user, id)
  claim result

  // These two aren't about one estate, and `estates.mine` has a claim of its own.
  if query is :my_name | :estates { return proof_only(true) }
  answer_alike(db, State {}, user, now, query, id)
}

fn answer_alike(
  a: State,
  b: State,
  user: User,
  now: Now,
  query: Query,
  id: Text,
) -> ProofOnly<Bool> {
  match query {
    :my_name => read_alike(a, b, db => account.my_name(user, db))
    :belongings => read_alike(a, b, db => belongings.list(user, db, id))
    :readiness => read_alike(a, b, db => closing.readiness(user, db, now, id))
    :record => read_alike(a, b, db => corrections.record(user, db, id))
    :estates => read_alike(a, b, db => estates.mine(user, db))
    :overview => read_alike(a, b, db => estates.overview(user, db, id))
    :checklist => read_alike(a, b, db => handover.checklist(user, db, id))
    :heirs => read_alike(a, b, db => heirs.list(user, db, id))
    :outcome => read_alike(a, b, db => shares.outcome(user, db, id))
    :wishes => read_alike(a, b, db => wishes.mine(user, db, id))
    :offers => read_alike(a, b, db => offers.list(user, db, id))
    :awaiting => read_alike(a, b, db => offers.awaiting(user, db, id))
    :agreements => read_alike(a, b, db => agreements.record(user, db, id))
  }
}

fn read_alike<T, E>(a: State, b: State, query: fn(State) -> T fails E) -> ProofOnly<Bool> {
  (in_a, in_b) = (reply(() => query(a)), reply(() => query(b)))
  proof_only(identical(in_a, in_b))
}

// ## Mail

// Each letter says the same whatever anyone's points are, and so does each farewell.
pub fn mail_hides_points(
  a: State,
  b: State,
  site_url: Href,
  letter: Letter,
  executor: Viewer,
  heir_ids: [Text],
  reason: Reason,
) -> ProofOnly<Bool> fails nothing {
  proved require identical(State { ..a, wish_lists: b.wish_lists }, b)
  claim result

  read_alike(
    a,
    b,
    db => (
      stage_letters.compose(db, site_url, letter),
      farewells.compose(db, executor, heir_ids, reason),
    ),
  )
}

// ## Mutations

// The saved rows, and the change that's under way, which has the time and makes new ids.
pub data World { db: State, tx: Tx }

// Like `look_alike`, but a row at a time, which is all that a proof knows of an edited table.
spec fn save_alike(a: State, b: State, user_id: Str) -> Bool {
  State {
    names,
    addresses,
    estates: estate_rows,
    heirs: heir_rows,
    items,
    wish_lists: _,
    finished,
    divisions,
    handovers,
    invitations,
    visits: visit_rows,
    reopenings,
    heir_corrections,
    item_corrections,
    offers: offer_rows,
    versions,
    agreements: agreement_rows,
    holders,
  } = a

  same_rows(names, b.names)
    and same_rows(addresses, b.addresses)
    and same_rows(estate_rows, b.estates)
    and same_rows(heir_rows, b.heirs)
    and same_rows(items, b.items)
    and same_rows(finished, b.finished)
    and same_rows(divisions, b.divisions)
    and same_rows(handovers, b.handovers)
    and same_rows(invitations, b.invitations)
    and same_rows(visit_rows, b.visits)
    and same_rows(reopenings, b.reopenings)
    and same_rows(heir_corrections, b.heir_corrections)
    and same_rows(item_corrections, b.item_corrections)
    and same_rows(offer_rows, b.offers)
    and same_rows(versions, b.versions)
    and same_rows(agreement_rows, b.agreements)
    and same_rows(holders, b.holders)
    and every key: (Text, Text) {
      identical(own_list(a, user_id, key), own_list(b, user_id, key))
    }
}

spec fn same_rows<K: store.SavedKey, V: Copy + Owned, By: store.Indexes<K, V>>(
  a: store.Table<K, V, store.InMemory, By>,
  b: store.Table<K, V, store.InMemory, By>,
) -> Bool {
  every key: K { identical(a.row(key), b.row(key)) }
}

// Between them, these two have every mutation of an estate but the closing and those of offers.
// Add a case for each new one. They're apart only because one proof of them all is slow.
pub type ListEdit =
  | add_item(Description)
  | update_item(Text, Edit<Description>)
  | remove_item(Seen<Belonging>)
  | add_heir(UserName, Email)
  | remove_heir(Text)
  | set_photo(NewPhoto, SavedFile)
  | remove_photo(Text, Seen<Text?>)

pub type Mutation =
  | start(Title)
  | describe(Edit<Details>)
  | delete
  | set_done(Text, Text?, Bool)
  | open(Moment)
  | postpone(Moment)
  | pause(Seen<Int>)
  | note_visit
  | save_wishes(Seen<Int>, Edit<List<Wish>>)

// Each edit gives its caller the same reply in both worlds, or the same refusal, and saves nothing
// by which the watcher could tell them apart.
pub fn list_edits_hide_points(
  edit a: World,
  edit b: World,
  user: User,
  watcher_id: Text,
  list_edit: ListEdit,
  id: Text,
) -> ProofOnly<Bool> fails nothing {
  proved require look_alike(a.db, b.db, watcher_id) and identical(a.tx, b.tx)
  claim result
  claim save_alike(a.db, b.db, watcher_id)

  match list_edit {
    :add_item(item) =>
      end_alike(edit a, edit b, it => belongings.add(user, edit it.db, edit it.tx, id, item))
    :update_item(item_id, change) =>
      end_alike(edit a, edit b, it => belongings.update(user, edit it.db, id, item_id, change))
    :remove_item(seen) =>
      end_alike(edit a, edit b, it => belongings.remove(user, edit it.db, id, seen))
    :add_heir(name, email) =>
      end_alike(edit a, edit b, it => heirs.add(user, edit it.db, edit it.tx, id, name, email))
    :remove_heir(heir_id) =>
      end_alike(edit a, edit b, it => heirs.remove(user, edit it.db, edit it.tx, id, heir_id))
    :set_photo(photo, file) =>
      end_alike(edit a, edit b, it => photo.save(user, edit it.db, edit it.tx, file))
    :remove_photo(item_id, seen) =>
      end_alike(edit a, edit b, it => photos.remove(user, edit it.db, id, item_id, seen))
  }
}

// The same goes for the other mutations. Saving a list reads the caller's own, so there the watcher
// is the caller, and `wishes.save` claims what it shows to anyone else.
pub fn mutations_hide_points(
  edit a: World,
  edit b: World,
  user: User,
  watcher_id: Text,
  mutation: Mutation,
  id: Text,
) -> ProofOnly<Bool> fails nothing {
  proved require look_alike(a.db, b.db, watcher_id) and identical(a.tx, b.tx)
  proved require mutation is not :save_wishes(_, _) or watcher_id == user.id
  claim result
  claim save_alike(a.db, b.db, watcher_id)

  match mutation {
    :start(name) =>
      end_alike(edit a, edit b, it => estates.start(user, edit it.db, edit it.tx, name))
    :describe(change) =>
      end_alike(edit a, edit b, it => estates.describe(user, edit it.db, id, change))
    :delete => end_alike(edit a, edit b, it => estates.delete(user, edit it.db, edit it.tx, id))
    :set_done(item_id, holder_id, is_done) => end_alike(
      edit a,
      edit b,
      it => handover.set_done(user, edit it.db, edit it.tx, item_id, id, holder_id, is_done),
    )
    :open(due) =>
      end_alike(edit a, edit b, it => stages.open(user, edit it.db, edit it.tx, id, due))
    :postpone(due) =>
      end_alike(edit a, edit b, it => stages.postpone(user, edit it.db, edit it.tx, id, due))
    :pause(round) => end_alike(edit a, edit b, it => stages.pause(user, edit it.db, id, round))
    :note_visit => end_alike(edit a, edit b, it => visits.note(user, edit it.db, id))
    :save_wishes(round, change) =>
      end_alike(edit a, edit b, it => wishes.save(user, edit it.db, id, round, change))
  }
}

// The same goes for making an offer.
pub fn making_hides_points(
  edit a: World,
  edit b: World,
  user: User,
  watcher_id: Text,
  terms: Terms,
  id: Text,
) -> ProofOnly<Bool> fails nothing {
  proved require look_alike(a.db, b.db, watcher_id) and identical(a.tx, b.tx)
  claim result
  claim save_alike(a.db, b.db, watcher_id)

  end_alike(edit a, edit b, it => offers.make(user, edit it.db, edit it.tx, id, terms))
}

// And for accepting one.
pub fn accepting_hides_points(
  edit a: World,
  edit b: World,
  user: User,
  watcher_id: Text,
  seen: Seen<Proposal>,
  id: Text,
) -> ProofOnly<Bool> fails nothing {
  proved require look_alike(a.db, b.db, watcher_id) and identical(a.tx, b.tx)
  claim result
  claim save_alike(a.db, b.db, watcher_id)

  end_alike(edit a, edit b, it => agreements.accept(user, edit it.db, edit it.tx, id, seen))
}

// And for declining or withdrawing one.
pub fn ending_hides_points(
  edit a: World,
  edit b: World,
  user: User,
  watcher_id: Text,
  is_declined: Bool,
  seen: Seen<Proposal>,
  id: Text,
) -> ProofOnly<Bool> fails nothing {
  proved require look_alike(a.db, b.db, watcher_id) and identical(a.tx, b.tx)
  claim result
  claim save_alike(a.db, b.db, watcher_id)

  if is_declined {
    end_alike(edit a, edit b, it => offers.decline(user, edit it.db, id, seen))
  } else {
    end_alike(edit a, edit b, it => offers.withdraw(user, edit it.db, id, seen))
  }
}

fn end_alike<T, E>(
  edit a: World,
  edit b: World,
  mutation: fn(edit World) -> T fails E,
) -> ProofOnly<Bool> {
  in_a = reply(() => mutation(edit a))
  in_b = reply(() => mutation(edit b))
  proof_only(identical(in_a, in_b))
}

// The same goes for a closing, apart from the division that it saves.
pub fn closing_hides_points(
  edit a: World,
  edit b: World,
  user: User,
  watcher_id: Text,
  call: Closing,
) -> ProofOnly<Bool> fails nothing {
  proved require look_alike(a.db, b.db, watcher_id) and identical(a.tx, b.tx)
  claim result
  claim save_alike(State { ..a.db, divisions: b.db.divisions }, b.db, watcher_id)

  end_alike(edit a, edit b, it => call.save(user, edit it.db, edit it.tx))
}

// ## Offers between two other heirs

// All but the offers is the same in both worlds, and so are those that are by this user, to them or
// to any heir. The others may be anything, or be missing from one world.
pub spec fn offers_look_alike(a: State, b: State, user: User) -> Bool {
  identical(State { ..a, offers: b.offers }, b)
    and every key: OfferKey {
      (estate_id, maker_id, to_id, _) = key
      not may_know(a, user, estate_id, maker_id, to_id)
        or identical(a.offers.row(key), b.offers.row(key))
    }
    and lists_look_alike(a, b, user)
}

// This follows from the rows, but a proof can't tell that two walks over the same rows agree.
spec fn lists_look_alike(a: State, b: State, user: User) -> Bool {
  every id: Text {
    every pairs: List<(Text, Text)> {
      if every pair in pairs { may_know(a, user, id, pair.0, pair.1) } {
        identical(a.offers_between(id, pairs), b.offers_between(id, pairs))
      }
    }
  }
}

spec fn may_know(db: State, user: User, estate_id: Text, maker_id: Text, to_id: Text) -> Bool {
  to_id == any_heir
    or access.is_heir(db, user, estate_id, maker_id)
    or access.is_heir(db, user, estate_id, to_id)
}

// Each query gives the user the same reply in both worlds, or the same refusal.
pub fn queries_hide_offers(
  a: State,
  b: State,
  user: User,
  now: Now,
  query: Query,
  id: Text,
) -> ProofOnly<Bool> fails nothing {
  proved require offers_look_alike(a, b, user)
  claim result

  prove if access.viewer(a, user, id) returns viewer {
    identical(viewer.own_offers(a), viewer.own_offers(b))
      and identical(viewer.offers_received(a), viewer.offers_received(b))
      and identical(viewer.others_offers_to_any(a), viewer.others_offers_to_any(b))
  }

  answer_alike(a, b, user, now, query, id)
}

// So does making an offer.
pub fn making_hides_offers(
  edit a: World,
  edit b: World,
  user: User,
  terms: Terms,
  id: Text,
) -> ProofOnly<Bool> fails nothing {
  proved require offers_look_alike(a.db, b.db, user) and identical(a.tx, b.tx)
  claim result

  prove if access.permit(a.db, user, id, :offer) returns maker {
    identical(maker.own_offers(a.db), maker.own_offers(b.db))
  }

  end_alike(edit a, edit b, it => offers.make(user, edit it.db, edit it.tx, id, terms))
}

// So does answering one, whichever offer the call names.
pub fn answers_hide_offers(
  edit a: World,
  edit b: World,
  user: User,
  answer: Answer,
  seen: Seen<Proposal>,
  id: Text,
) -> ProofOnly<Bool> fails nothing {
  proved require offers_look_alike(a.db, b.db, user) and identical(a.tx, b.tx)
  claim result

  match answer {
    :accepted =>
      end_alike(edit a, edit b, it => agreements.accept(user, edit it.db, edit it.tx, id, seen))
    :declined => end_alike(edit a, edit b, it => offers.decline(user, edit it.db, id, seen))
    :withdrawn => end_alike(edit a, edit b, it => offers.withdraw(user, edit it.db, id, seen))
  }
}

// So does a tick, whichever offers it makes lapse.
pub fn ticks_hide_offers(
  edit a: World,
  edit b: World,
  user: User,
  item_id: Text,
  id: Text,
  holder_id: Text?,
  is_done: Bool,
) -> ProofOnly<Bool> fails nothing {
  proved require offers_look_alike(a.db, b.db, user) and identical(a.tx, b.tx)
  claim result

  end_alike(
    edit a,
    edit b,
    it => handover.set_done(user, edit it.db, edit it.tx, item_id, id, holder_id, is_done),
  )
}
