// Offers between heirs after the division. Nothing here reads anyone's points.
import calls { Seen }
import server/backend { Tx, User }
import server/private_rows
import ../share/offer_limits { max_per_side }
import ./access { Viewer }
import ./belongings { label_of }
import ./mail/offer_letters
import ./offer_ids { OfferId, Recipient }
import ./state { Answer, Offer, OfferKey, State }

// These two are for one heir in one estate.
const max_offers = 300
const max_named_per_day = 20

// The ids of what the maker gives, and of what they ask for.
pub data Terms { to: Recipient, gives: List<Text>, asks: List<Text> }

// What an heir answers. It never changes.
pub data Proposal { maker_id: Text, number: Int, terms: Terms }

pub type Status = open | lapsed | answered(Answer)

// `answers` are those that the viewer can give now.
pub data ListedOffer {
  key proposal: Proposal,
  made_at: Moment,
  status: Status,
  answers: List<Answer>,
}

fn Proposal.new(id: OfferId, offer: Offer) -> Proposal {
  terms = Terms { to: id.to, gives: offer.gives, asks: offer.asks }
  Proposal { maker_id: id.maker_id, number: id.number, terms }
}

fn status_of(db: State, estate_id: Str, offer: Offer) -> Status {
  if offer.answer is some(answer) { return :answered(answer) }
  if db.versions_of(estate_id, offer.gives + offer.asks) == offer.versions {
    :open
  } else {
    :lapsed
  }
}

// Newest first. An accepted offer is in the record instead, and only its maker still sees an offer
// to any heir that has ended.
export query list(user: User, db: State, estate_id: Text) -> List<ListedOffer> {
  viewer = access.viewer(db, user, estate_id)
  (viewer.own_offers(db) + viewer.offers_received(db) + viewer.others_offers_to_any(db))
    .map(((id, offer)) => ListedOffer(viewer, id, offer, status_of(db, estate_id, offer)))
    .filter(listed => match listed.status {
      :open => true
      :answered(:accepted) => false
      else => listed.proposal.terms.to is :heir(_) or listed.proposal.maker_id == viewer.heir_id
    })
    .sorted_by(listed => listed.made_at)
    .reversed()
}

// How many open offers name the user. An offer to any heir awaits nobody's answer.
export query awaiting(user: User, db: State, estate_id: Text) -> Int {
  viewer = access.viewer(db, user, estate_id)
  viewer.offers_received(db)
    .map(((_, offer)) => status_of(db, estate_id, offer))
    .count(status => status is :open)
}

fn ListedOffer.new(viewer: Viewer, id: OfferId, offer: Offer, status: Status) -> ListedOffer {
  ListedOffer {
    proposal: Proposal(id, offer),
    made_at: offer.made_at,
    status,
    answers: if status is :open { viewer.answers_to(id) } else { [] },
  }
}

// Nothing has changed but offers to this recipient. The rules say whose those can be, and
// privacy.stet that nobody else can tell.
spec fn only_offers_to(before: State, after: State, to: Recipient) -> Bool {
  identical(after, State { ..before, offers: after.offers }) and every key: OfferKey {
    (_, _, to_id, _) = key
    to_id == to.in_key() or identical(after.offers.row(key), before.offers.row(key))
  }
}

// ## Making one

export mutation make(user: User, edit db: State, edit tx: Tx, estate_id: Text, terms: Terms) {
  claim only_offers_to(old db, db, terms.to)
  claim never uses private_rows.read_as  // Not even the maker's own points can block it.

  maker = access.permit(db, user, estate_id, :offer)
  (maker_id, earlier) = (maker.as_heir(), maker.own_offers(db))
  match terms.to {
    :any_heir => check_to_any_heir(db, maker, terms, earlier)
    :heir(to_id) => {
      check_to_named_heir(db, maker, to_id, terms, earlier, tx.now)
      (sender, reader) = (maker.heir(db, maker_id), maker.heir(db, to_id))
      offer_letters.tell(db, edit tx, maker, :offered, sender, reader)
    }
  }

  number = earlier.count(((id, _)) => id.to == terms.to)
  db.offers.insert(OfferId { estate_id, maker_id, to: terms.to, number }.key(), Offer {
    made_at: tx.now,
    gives: terms.gives,
    asks: terms.asks,
    versions: db.versions_of(estate_id, terms.gives + terms.asks),
  })
}

// In these two, `earlier` has all of the maker's offers and nobody else's, so a refusal tells of no
// others.
fn check_to_any_heir(db: State, maker: Viewer, terms: Terms, earlier: [(OfferId, Offer)]) {
  check_shape(terms)
  if terms.gives.size != 1 or not terms.asks.is_empty() {
    fail calls.invalid("An offer to any heir is of one belonging, for nothing.")
  }

  check_held(db, maker, maker.as_heir(), terms.gives)
  check_total(earlier)

  // Only its holder can have a belonging on offer, since an earlier holder's offers have lapsed.
  rivals = earlier.filter(((id, offer)) => id.to is :any_heir and offer.gives == terms.gives)
  if rivals.map(((_, offer)) => status_of(db, maker.estate_id, offer)).has(:open) {
    fail calls.invalid("You've already offered that to any heir.")
  }
}

fn check_to_named_heir(
  db: State,
  maker: Viewer,
  to_id: Text,
  terms: Terms,
  earlier: [(OfferId, Offer)],
  now: Moment,
) {
  if maker.heir_id == to_id { fail calls.invalid("You can't make an offer to yourself.") }
  _ = maker.heir(db, to_id)
  if to_id.is_empty() {
    panic("no heir has a blank id, which in a key would mean any heir")
  }

  check_shape(terms)
  check_held(db, maker, maker.as_heir(), terms.gives)
  check_held(db, maker, to_id, terms.asks)
  check_total(earlier)

  recent = earlier.count(((id, offer)) => id.to is :heir(_) and offer.made_at > now - 24h)
  if recent >= max_named_per_day {
    fail calls.invalid(
      "You can make up to {max_named_per_day} offers to a named heir in any 24 hours. Try again later."
    )
  }
}

fn check_shape(terms: Terms) {
  if terms.gives.size > max_per_side or terms.asks.size > max_per_side {
    fail calls.invalid(
      "An offer can give up to {max_per_side} belongings, and ask for up to {max_per_side}."
    )
  }

  item_ids = terms.gives + terms.asks
  if item_ids.is_empty() {
    fail calls.invalid("Choose something to give or to ask for.")
  }

  if Set.of(item_ids).size < item_ids.size {
    fail calls.invalid("An offer can name each belonging only once.")
  }
}

// Refuses unless this heir is free to give up each of these belongings.
pub fn check_held(db: State, viewer: Viewer, heir_id: Str, item_ids: [Text]) {
  for item_id in item_ids {
    item = viewer.item(db, item_id)
    if item.willed_to is not none {
      fail calls.invalid(
        "The will assigns “{label_of(db, viewer, item_id)}”, so it can't be in an offer."
      )
    }

    if viewer.holder_of(db, item_id) != heir_id {
      fail calls.invalid(
        "{viewer.heir(db, heir_id).name} doesn't hold “{label_of(db, viewer, item_id)}”."
      )
    }

    if viewer.handed_over_at(db, item_id) is not none {
      fail calls.invalid(
        "“{label_of(db, viewer, item_id)}” has been handed over, so it can't be in an offer."
      )
    }
  }
}

fn check_total(earlier: [(OfferId, Offer)]) {
  if earlier.size >= max_offers {
    fail calls.invalid("An heir can make up to {max_offers} offers in an estate, and you have.")
  }
}

// ## Answering one

export mutation decline(user: User, edit db: State, estate_id: Text, seen: Seen<Proposal>) {
  claim only_offers_to(old db, db, seen.value.terms.to)

  (key, offer) = answered(db, access.permit(db, user, estate_id, :offer), seen, :declined)
  db.offers.put(key, offer)
}

export mutation withdraw(user: User, edit db: State, estate_id: Text, seen: Seen<Proposal>) {
  claim only_offers_to(old db, db, seen.value.terms.to)

  (key, offer) = answered(db, access.permit(db, user, estate_id, :offer), seen, :withdrawn)
  db.offers.put(key, offer)
}

// The offer's row with this answer, if the heir may give it now.
pub fn answered(
  db: State,
  heir: Viewer,
  seen: Seen<Proposal>,
  answer: Answer,
) -> (OfferKey, Offer) {
  Proposal { maker_id, number, terms } = seen.value
  key = OfferId { estate_id: heir.estate_id, maker_id, to: terms.to, number }.key()
  offer = heir.offer_to_answer(db, key, answer)

  // A blank id has the key of any heir, so the recipient is read back from the key.
  seen.check_unchanged(Proposal(OfferId(key), offer))
  if why_ended(status_of(db, heir.estate_id, offer)) is some(reason) { fail calls.invalid(reason) }
  (key, Offer { ..offer, answer })
}

table why_ended(status: Status) -> Str? {
  :open                 => none
  :lapsed               => "That offer has lapsed, since something in it changed hands or was ticked off."
  :answered(:accepted)  => "That offer has gone. It has already been accepted."
  :answered(:declined)  => "That offer has been declined."
  :answered(:withdrawn) => "That offer has been withdrawn."
}
