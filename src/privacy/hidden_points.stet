// What a user is sent doesn't depend on anyone else's points.
part of privacy

// All but the wish lists is the same in both worlds, and so is each list that this user owns. The
// others may have any points, or be missing from one world.
pub spec fn look_alike(a: State, b: State, user_id: Str) -> Bool {
  identical(State { ..a, wish_lists: b.wish_lists }, b) and every key: (Text, Text) {
    identical(own_list(a, user_id, key), own_list(b, user_id, key))
  }
}

spec fn own_list(db: State, user_id: Str, key: (Text, Text)) -> Private<WishList>? {
  if db.wish_lists.row(key)?.owner == user_id { db.wish_lists.row(key) } else { none }
}

// ## Queries and mail

// Each query gives the user the same reply in both worlds, or the same refusal.
pub fn queries_hide_points(
  a: State,
  b: State,
  user: User,
  now: Now,
  query: Query,
  id: Text,
) -> ProofOnly<Bool> fails nothing {
  proved require look_alike(a, b, user.id)
  claim result

  answer_alike(a, b, user, now, query, id)
}

// Each letter says the same whatever anyone's points are, and so does each farewell.
pub fn mail_hides_points(
  a: State,
  b: State,
  site_url: Href,
  letter: Letter,
  executor: Viewer,
  heir_ids: [Text],
  reason: Reason,
) -> ProofOnly<Bool> fails nothing {
  proved require identical(State { ..a, wish_lists: b.wish_lists }, b)
  claim result

  read_alike(
    a,
    b,
    db => (
      stage_letters.compose(db, site_url, letter),
      farewells.compose(db, executor, heir_ids, reason),
    ),
  )
}

// ## Mutations

// Like `look_alike`, but a row at a time, which is all that a proof knows of an edited table.
spec fn save_alike(a: State, b: State, user_id: Str) -> Bool {
  State {
    names,
    addresses,
    estates: estate_rows,
    heirs: heir_rows,
    items,
    wish_lists: _,
    finished,
    divisions,
    handovers,
    invitations,
    visits: visit_rows,
    reopenings,
    heir_corrections,
    item_corrections,
    offers: offer_rows,
    versions,
    agreements: agreement_rows,
    holders,
  } = a

  same_rows(names, b.names)
    and same_rows(addresses, b.addresses)
    and same_rows(estate_rows, b.estates)
    and same_rows(heir_rows, b.heirs)
    and same_rows(items, b.items)
    and same_rows(finished, b.finished)
    and same_rows(divisions, b.divisions)
    and same_rows(handovers, b.handovers)
    and same_rows(invitations, b.invitations)
    and same_rows(visit_rows, b.visits)
    and same_rows(reopenings, b.reopenings)
    and same_rows(heir_corrections, b.heir_corrections)
    and same_rows(item_corrections, b.item_corrections)
    and same_rows(offer_rows, b.offers)
    and same_rows(versions, b.versions)
    and same_rows(agreement_rows, b.agreements)
    and same_rows(holders, b.holders)
    and every key: (Text, Text) {
      identical(own_list(a, user_id, key), own_list(b, user_id, key))
    }
}

spec fn same_rows<K: store.SavedKey, V: Copy + Owned, By: store.Indexes<K, V>>(
  a: store.Table<K, V, store.InMemory, By>,
  b: store.Table<K, V, store.InMemory, By>,
) -> Bool {
  every key: K { identical(a.row(key), b.row(key)) }
}

// Each edit gives its caller the same reply in both worlds, or the same refusal, and saves nothing
// by which the watcher could tell them apart. The next two proofs claim the same of other calls,
// and stand apart only because one proof of them all is slow.
pub fn list_edits_hide_points(
  edit a: World,
  edit b: World,
  user: User,
  watcher_id: Text,
  list_edit: ListEdit,
  id: Text,
) -> ProofOnly<Bool> fails nothing {
  proved require look_alike(a.db, b.db, watcher_id) and identical(a.tx, b.tx)
  claim result
  claim save_alike(a.db, b.db, watcher_id)

  match list_edit {
    :add_item(item) =>
      end_alike(edit a, edit b, it => belongings.add(user, edit it.db, edit it.tx, id, item))
    :update_item(item_id, change) =>
      end_alike(edit a, edit b, it => belongings.update(user, edit it.db, id, item_id, change))
    :remove_item(seen) =>
      end_alike(edit a, edit b, it => belongings.remove(user, edit it.db, id, seen))
    :add_heir(name, email) =>
      end_alike(edit a, edit b, it => heirs.add(user, edit it.db, edit it.tx, id, name, email))
    :remove_heir(heir_id) =>
      end_alike(edit a, edit b, it => heirs.remove(user, edit it.db, edit it.tx, id, heir_id))
    :set_photo(photo, file) =>
      end_alike(edit a, edit b, it => photo.save(user, edit it.db, edit it.tx, file))
    :remove_photo(item_id, seen) =>
      end_alike(edit a, edit b, it => photos.remove(user, edit it.db, id, item_id, seen))
  }
}

// The same goes for the other mutations. Saving a list reads the caller's own, so there the watcher
// is the caller, and `wishes.save` claims what it shows to anyone else.
pub fn mutations_hide_points(
  edit a: World,
  edit b: World,
  user: User,
  watcher_id: Text,
  mutation: Mutation,
  id: Text,
) -> ProofOnly<Bool> fails nothing {
  proved require look_alike(a.db, b.db, watcher_id) and identical(a.tx, b.tx)
  proved require mutation is not :save_wishes(_, _) or watcher_id == user.id
  claim result
  claim save_alike(a.db, b.db, watcher_id)

  match mutation {
    :start(name) =>
      end_alike(edit a, edit b, it => estates.start(user, edit it.db, edit it.tx, name))
    :describe(change) =>
      end_alike(edit a, edit b, it => estates.describe(user, edit it.db, id, change))
    :delete => end_alike(edit a, edit b, it => estates.delete(user, edit it.db, edit it.tx, id))
    :set_done(item_id, holder_id, is_done) => end_alike(
      edit a,
      edit b,
      it => handover.set_done(user, edit it.db, edit it.tx, item_id, id, holder_id, is_done),
    )
    :open(due) =>
      end_alike(edit a, edit b, it => stages.open(user, edit it.db, edit it.tx, id, due))
    :postpone(due) =>
      end_alike(edit a, edit b, it => stages.postpone(user, edit it.db, edit it.tx, id, due))
    :pause(round) => end_alike(edit a, edit b, it => stages.pause(user, edit it.db, id, round))
    :note_visit => end_alike(edit a, edit b, it => visits.note(user, edit it.db, id))
    :save_wishes(round, change) =>
      end_alike(edit a, edit b, it => wishes.save(user, edit it.db, id, round, change))
  }
}

// The same goes for making or answering an offer.
pub fn offers_hide_points(
  edit a: World,
  edit b: World,
  user: User,
  watcher_id: Text,
  call: OfferCall,
  id: Text,
) -> ProofOnly<Bool> fails nothing {
  proved require look_alike(a.db, b.db, watcher_id) and identical(a.tx, b.tx)
  claim result
  claim save_alike(a.db, b.db, watcher_id)

  match call {
    :make(terms) =>
      end_alike(edit a, edit b, it => offers.make(user, edit it.db, edit it.tx, id, terms))
    :answer(:accepted, seen) =>
      end_alike(edit a, edit b, it => agreements.accept(user, edit it.db, edit it.tx, id, seen))
    :answer(:declined, seen) =>
      end_alike(edit a, edit b, it => offers.decline(user, edit it.db, id, seen))
    :answer(:withdrawn, seen) =>
      end_alike(edit a, edit b, it => offers.withdraw(user, edit it.db, id, seen))
  }
}

// The same goes for a closing, apart from the division that it saves.
pub fn closing_hides_points(
  edit a: World,
  edit b: World,
  user: User,
  watcher_id: Text,
  call: Closing,
) -> ProofOnly<Bool> fails nothing {
  proved require look_alike(a.db, b.db, watcher_id) and identical(a.tx, b.tx)
  claim result
  claim save_alike(State { ..a.db, divisions: b.db.divisions }, b.db, watcher_id)

  end_alike(edit a, edit b, it => call.save(user, edit it.db, edit it.tx))
}
