// Accepting an offer, and the record of those that have been accepted.
import calls { Seen }
import server/backend { Tx, User }
import ./access
import ./offer_letters
import ./offers { Proposal }
import ./state { Agreement, State }

export mutation accept(
  user: User,
  edit db: State,
  edit tx: Tx,
  estate_id: Text,
  seen: Seen<Proposal>,
) {
  taker = access.permit(db, user, estate_id, :offer)
  offers.save_answer(edit db, taker, seen, :accepted)
  Proposal { maker_id, number: _, terms } = seen.value
  taker_id = taker.as_heir()

  // An offer that's open always passes these, but nothing should move on the strength of that.
  offers.check_held(db, taker, maker_id, terms.gives)
  offers.check_held(db, taker, taker_id, terms.asks)

  agreement = Agreement { at: tx.now, maker_id, taker_id, gives: terms.gives, asks: terms.asks }
  db.agreements.insert((estate_id, db.agreements.count_under(estate_id)), agreement)
  for item_id in terms.gives { pass_on(edit db, (estate_id, item_id), taker_id) }
  for item_id in terms.asks { pass_on(edit db, (estate_id, item_id), maker_id) }
  offer_letters.tell(db, edit tx, taker, :accepted, maker_id, taker_id)
}

fn pass_on(edit db: State, item_key: (Text, Text), heir_id: Str) {
  db.holders.put(item_key, heir_id)
  db.lapse_offers_of(item_key)
}

// The ids of two heirs, and of the belongings that one of them gave the other.
pub data Transfer { from_id: Text, to_id: Text, item_ids: List<Text> }

// `number` is its place in the record. An offer's own number would tell of earlier ones.
pub data Entry { key number: Int, at: Moment, given: Transfer, returned: Transfer }

// Newest first.
export query record(user: User, db: State, estate_id: Text) -> List<Entry> {
  access.viewer(db, user, estate_id)
    .agreements(db)
    .map(((number, it)) => Entry(number, it))
    .reversed()
}

fn Entry.new(number: Int, agreement: Agreement) -> Entry {
  Agreement { at, maker_id, taker_id, gives, asks } = agreement
  Entry {
    number,
    at,
    given: Transfer { from_id: maker_id, to_id: taker_id, item_ids: gives },
    returned: Transfer { from_id: taker_id, to_id: maker_id, item_ids: asks },
  }
}
