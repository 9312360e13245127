// The rules for offers. Together they mean that a belonging's holder is the one given by the
// division and then the record, in order, and that both heirs agreed to each entry in that record.
part of state

fn guard_offers(before: State, after: State, edit tx: saved_state.Tx) {
  kept_made = tx.keeps_rule(
    "an heir makes their own offers, of what the two heirs are free to give up",
    are_well_made(before, after, tx.user_id, tx.now),
  )
  proved require kept_made

  kept_answers = tx.keeps_rule(
    "an offer is never edited, and is answered only while it's open, by the right heir",
    are_well_answered(before, after, tx.user_id),
  )
  proved require kept_answers

  kept_record = tx.keeps_rule(
    "the record gains just the offers that are accepted, and is never altered",
    are_agreed(before, after, tx.user_id, tx.now),
  )
  proved require kept_record

  kept_holders = tx.keeps_rule(
    "belongings change hands just as the record says, and never while ticked off",
    move_as_agreed(before, after),
  )
  proved require kept_holders

  kept_lapsed = tx.keeps_rule(
    "a belonging's offers lapse for good, just when it changes hands or is ticked off",
    lapse_for_good(before, after),
  )
  proved require kept_lapsed
}

fn are_well_made(before: State, after: State, user_id: Str, now: Moment) -> Bool {
  after.offers.all_changes(before.offers, (key, was, is_now) => {
    (none, some(made)) = (was, is_now) else return true
    (estate_id, maker_id, to_id, _) = key
    has_shape = if to_id == any_heir {
      made.gives.size == 1 and made.asks.is_empty()
    } else {
      to_id != maker_id
        and before.heirs.has((estate_id, to_id))
        and made.gives.size <= 10
        and made.asks.size <= 10
        and not (made.gives.is_empty() and made.asks.is_empty())
    }

    has_shape
      and before.is_own(user_id, (estate_id, maker_id))
      and before.can_give_up(estate_id, maker_id, made.gives)
      and before.can_give_up(estate_id, to_id, made.asks)
      and before.is_open(estate_id, made)
      and made.made_at == now
  })
}

fn are_well_answered(before: State, after: State, user_id: Str) -> Bool {
  after.offers.all_changes(before.offers, (key, was, is_now) => {
    offer = was else return true
    answered = is_now else return false
    (estate_id, maker_id, to_id, _) = key
    answered == Offer { ..offer, answer: answered.answer }
      and before.is_open(estate_id, offer)
      and match answered.answer {
        none => false
        some(:withdrawn) => before.is_own(user_id, (estate_id, maker_id))
        some(:declined) => to_id != any_heir and before.is_own(user_id, (estate_id, to_id))
        some(:accepted) =>
          added_agreement(before, after, estate_id) is some(added) and added.matches(key, offer)
      }
  })
}

fn are_agreed(before: State, after: State, user_id: Str, now: Moment) -> Bool {
  after.agreements.all_changes(before.agreements, (key, was, is_now) => {
    (none, some(added)) = (was, is_now) else return false
    key.1 == before.agreements.count_under(key.0)
      and added.at == now
      and before.is_own(user_id, (key.0, added.taker_id))
      and before.offers.keys_in(:under((key.0, added.maker_id))).any(offer_key => {
        before.offers.get(offer_key) is some(offer)
          and offer.answer is none
          and after.offers.get(offer_key)?.answer == some(:accepted)
          and added.matches(offer_key, offer)
      })
  })
}

fn move_as_agreed(before: State, after: State) -> Bool {
  after.agreements.all_changes(before.agreements, ((estate_id, _), _, is_now) => {
    added = is_now else return true
    before.can_give_up(estate_id, added.maker_id, added.gives)
      and before.can_give_up(estate_id, added.taker_id, added.asks)
      and added.gives.all(id => after.holders.get((estate_id, id)) == added.taker_id)
      and added.asks.all(id => after.holders.get((estate_id, id)) == added.maker_id)
  })
    and after.holders.all_changes(before.holders, (key, _, _) => {
      added_agreement(before, after, key.0) is some(added)
        and (added.gives.has(key.1) or added.asks.has(key.1))
    })
}

// An offer begins with the present versions, so one that's behind can never be open again.
fn lapse_for_good(before: State, after: State) -> Bool {
  after.versions.all_changes(before.versions, (key, _, _) => keeps_version(before, after, key))
    and after.holders.all_changes(before.holders, (key, _, _) => keeps_version(before, after, key))
    and after.handovers.all_changes(
      before.handovers,
      (key, _, _) => keeps_version(before, after, key),
    )
}

fn keeps_version(before: State, after: State, key: (Text, Text)) -> Bool {
  (was, is_now) = (before.versions.get(key) else 0, after.versions.get(key) else 0)
  is_ticked_off = after.handovers.has(key) and not before.handovers.has(key)
  if is_ticked_off or after.holders.get(key) != before.holders.get(key) {
    is_now > was
  } else {
    is_now == was
  }
}

// The entry that this change has put at the end of an estate's record, if any.
fn added_agreement(before: State, after: State, estate_id: Text) -> Agreement? {
  key = (estate_id, before.agreements.count_under(estate_id))
  if before.agreements.has(key) { none } else { after.agreements.get(key) }
}

fn Agreement.matches(self, key: OfferKey, offer: Offer) -> Bool {
  (_, maker_id, to_id, _) = key
  @maker_id == maker_id
    and @taker_id != maker_id
    and (to_id == any_heir or @taker_id == to_id)
    and @gives == offer.gives
    and @asks == offer.asks
}

fn State.is_open(self, estate_id: Str, offer: Offer) -> Bool {
  offer.answer is none and offer.versions == @versions_of(estate_id, offer.gives + offer.asks)
}

fn State.can_give_up(self, estate_id: Str, heir_id: Str, item_ids: [Text]) -> Bool {
  @estates.get(estate_id)?.stage is some(:divided(_)) and item_ids.all(id => {
    @is_unassigned(estate_id, id)
      and @holder_of(estate_id, id) == heir_id
      and not @handovers.has((estate_id, id))
  })
}
