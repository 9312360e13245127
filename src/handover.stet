// The checklist for getting each belonging to its new owner.
import server/backend { Tx, User }
import ./access
import ./belongings { Belonging }
import ./state { State }

pub data Entry { item: Belonging, recipient: Text, handed_over_at: Moment? }

// This has what the will assigns too, since the executor hands that over as well.
export query checklist(user: User, db: State, estate_id: Text) -> List<Entry> {
  viewer = access.viewer(db, user, estate_id)
  division = viewer.division(db)
  var heir_names = Map<Text, Text>()  // by item id
  for (heir_id, heir) in viewer.heirs(db) {
    for item_id in division.share_of(heir_id) { heir_names[item_id] = heir.name }
  }

  viewer.items(db).map(((id, item)) => Entry {
    item: Belonging(estate_id, id, item),
    recipient: heir_names.get(id) else item.willed_to else panic("every item has an owner by now"),
    handed_over_at: viewer.handed_over_at(db, id),
  })
}

// Ticking an item that's ticked already leaves its date alone.
export mutation set_done(
  user: User,
  edit db: State,
  edit tx: Tx,
  item_id: Text,
  estate_id: Text,
  is_done: Bool,
) {
  _ = access.permit(db, user, estate_id, :hand_over).item(db, item_id)
  key = (estate_id, item_id)
  if not is_done {
    db.handovers.remove(key)
  } else if not db.handovers.has(key) {
    db.handovers.put(key, tx.now)
    db.lapse_offers_of(key)
  }
}
