// What a user is sent doesn't depend on an offer between two other heirs.
part of privacy

// All but the offers is the same in both worlds, and so are those that are by this user, to them or
// to any heir. The others may be anything, or be missing from one world.
pub spec fn offers_look_alike(a: State, b: State, user: User) -> Bool {
  identical(State { ..a, offers: b.offers }, b)
    and every key: OfferKey {
      (estate_id, maker_id, to_id, _) = key
      not may_know(a, user, estate_id, maker_id, to_id)
        or identical(a.offers.row(key), b.offers.row(key))
    }
    and lists_look_alike(a, b, user)
}

// This follows from the rows, but a proof can't tell that two walks over the same rows agree.
spec fn lists_look_alike(a: State, b: State, user: User) -> Bool {
  every id: Text {
    every pairs: List<(Text, Text)> {
      if every pair in pairs { may_know(a, user, id, pair.0, pair.1) } {
        identical(a.offers_between(id, pairs), b.offers_between(id, pairs))
      }
    }
  }
}

spec fn may_know(db: State, user: User, estate_id: Text, maker_id: Text, to_id: Text) -> Bool {
  to_id == any_heir
    or access.is_heir(db, user, estate_id, maker_id)
    or access.is_heir(db, user, estate_id, to_id)
}

// Each query gives the user the same reply in both worlds, or the same refusal.
pub fn queries_hide_offers(
  a: State,
  b: State,
  user: User,
  now: Now,
  query: Query,
  id: Text,
) -> ProofOnly<Bool> fails nothing {
  proved require offers_look_alike(a, b, user)
  claim result

  prove if access.viewer(a, user, id) returns viewer {
    identical(viewer.own_offers(a), viewer.own_offers(b))
      and identical(viewer.offers_received(a), viewer.offers_received(b))
      and identical(viewer.others_offers_to_any(a), viewer.others_offers_to_any(b))
  }

  answer_alike(a, b, user, now, query, id)
}

// So does making an offer, or answering whichever one the call names. This repeats the match in
// `offers_hide_points`, since neither is proved if they share it as a helper.
pub fn offers_hide_offers(
  edit a: World,
  edit b: World,
  user: User,
  call: OfferCall,
  id: Text,
) -> ProofOnly<Bool> fails nothing {
  proved require offers_look_alike(a.db, b.db, user) and identical(a.tx, b.tx)
  claim result

  prove if access.permit(a.db, user, id, :offer) returns maker {
    identical(maker.own_offers(a.db), maker.own_offers(b.db))
  }

  match call {
    :make(terms) =>
      end_alike(edit a, edit b, it => offers.make(user, edit it.db, edit it.tx, id, terms))
    :answer(:accepted, seen) =>
      end_alike(edit a, edit b, it => agreements.accept(user, edit it.db, edit it.tx, id, seen))
    :answer(:declined, seen) =>
      end_alike(edit a, edit b, it => offers.decline(user, edit it.db, id, seen))
    :answer(:withdrawn, seen) =>
      end_alike(edit a, edit b, it => offers.withdraw(user, edit it.db, id, seen))
  }
}

// So does a tick, whichever offers it makes lapse.
pub fn ticks_hide_offers(
  edit a: World,
  edit b: World,
  user: User,
  item_id: Text,
  id: Text,
  holder_id: Text?,
  is_done: Bool,
) -> ProofOnly<Bool> fails nothing {
  proved require offers_look_alike(a.db, b.db, user) and identical(a.tx, b.tx)
  claim result

  end_alike(
    edit a,
    edit b,
    it => handover.set_done(user, edit it.db, edit it.tx, item_id, id, holder_id, is_done),
  )
}
