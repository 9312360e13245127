// The checklist for getting each belonging to its new owner.
import server/backend { Tx, User }
import ./access { Viewer }
import ./belongings { Belonging }
import ./state { Item, State }

pub data Entry { item: Belonging, recipient: Text, handed_over_at: Moment? }

// This has what the will assigns too, since the executor hands that over as well.
export query checklist(user: User, db: State, estate_id: Text) -> List<Entry> {
  viewer = access.viewer(db, user, estate_id)
  _ = viewer.division(db)
  viewer.items(db).map(((id, item)) => Entry {
    item: Belonging(estate_id, id, item),
    recipient: recipient_of(db, viewer, id, item),
    handed_over_at: viewer.handed_over_at(db, id),
  })
}

fn recipient_of(db: State, viewer: Viewer, item_id: Text, item: Item) -> Text {
  if viewer.holder_of(db, item_id) is some(heir_id) { return viewer.heir(db, heir_id).name }
  item.willed_to else panic("every item has an owner by now")
}

// Ticking an item that's ticked already leaves its date alone.
export mutation set_done(
  user: User,
  edit db: State,
  edit tx: Tx,
  item_id: Text,
  estate_id: Text,
  is_done: Bool,
) {
  _ = access.permit(db, user, estate_id, :hand_over).item(db, item_id)
  key = (estate_id, item_id)
  if not is_done {
    db.handovers.remove(key)
  } else if not db.handovers.has(key) {
    db.handovers.put(key, tx.now)
    db.lapse_offers_of(key)
  }
}
