// Accepting an offer, and the record of those that have been accepted.
import calls { Seen }
import server/backend { Tx, User }
import server/private_rows
import ./access
import ./mail/offer_letters
import ./offers { Proposal }
import ./state { Agreement, State }

export mutation accept(
  user: User,
  edit db: State,
  edit tx: Tx,
  estate_id: Text,
  seen: Seen<Proposal>,
) {
  claim never uses private_rows.read_as  // Not even the caller's own points can block it.

  // Nothing moves but what the caller saw in the offer.
  claim every item: (Text, Text) {
    db.holders.row(item) == (old db).holders.row(item)
      or (item.0 == estate_id
        and (seen.value.terms.gives.has(item.1) or seen.value.terms.asks.has(item.1)))
  }

  taker = access.permit(db, user, estate_id, :offer)
  (key, offer) = offers.answered(db, taker, seen, :accepted)
  Proposal { maker_id, number: _, terms } = seen.value
  taker_id = taker.as_heir()

  {
    offers.check_held(db, taker, maker_id, terms.gives)
    offers.check_held(db, taker, taker_id, terms.asks)
  } catch _ {
    panic("an offer lapses when anything in it moves or is ticked off")
  }

  offer_letters.tell(
    db,
    edit tx,
    taker,
    :accepted,
    taker.heir(db, maker_id),
    taker.heir(db, taker_id),
  )

  db.offers.put(key, offer)
  agreement = Agreement { at: tx.now, maker_id, taker_id, gives: terms.gives, asks: terms.asks }
  db.agreements.insert((estate_id, db.agreements.count_under(estate_id)), agreement)
  pass_on(edit db, estate_id, terms.gives, taker_id)
  pass_on(edit db, estate_id, terms.asks, maker_id)
}

fn pass_on(edit db: State, estate_id: Text, item_ids: [Text], heir_id: Text) {
  claim identical(db, State { ..old db, holders: db.holders, versions: db.versions })
  claim every key: (Text, Text) {
    if key.0 == estate_id and item_ids.has(key.1) {
      db.holders.row(key) == heir_id
        and db.versions.row(key) == ((old db).versions.row(key) else 0) + item_ids.count_of(key.1)
    } else {
      db.holders.row(key) == (old db).holders.row(key)
        and db.versions.row(key) == (old db).versions.row(key)
    }
  }

  for item_id in item_ids {
    db.holders.put((estate_id, item_id), heir_id)
    db.lapse_offers_of((estate_id, item_id))
  }
}

// The ids of two heirs, and of the belongings that one of them gave the other.
pub data Transfer { from_id: Text, to_id: Text, item_ids: List<Text> }

// `number` is its place in the record. An offer's own number would tell of earlier ones.
pub data Entry { key number: Int, at: Moment, given: Transfer, returned: Transfer }

// Newest first.
export query record(user: User, db: State, estate_id: Text) -> List<Entry> {
  access.viewer(db, user, estate_id)
    .agreements(db)
    .map(((number, it)) => Entry(number, it))
    .reversed()
}

fn Entry.new(number: Int, agreement: Agreement) -> Entry {
  Agreement { at, maker_id, taker_id, gives, asks } = agreement
  Entry {
    number,
    at,
    given: Transfer { from_id: maker_id, to_id: taker_id, item_ids: gives },
    returned: Transfer { from_id: taker_id, to_id: maker_id, item_ids: asks },
  }
}
