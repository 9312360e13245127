// The checklist for getting each belonging to its new owner.
import calls
import server/backend { Tx, User }
import ./access { Viewer }
import ./belongings { Belonging, label_of, labeled }
import ./plain_text { name_key }
import ./state { State }

pub type Basis = will | division | agreement

// `holder_id` is the heir who holds it now, or none if the will assigns it.
pub data Entry {
  item: Belonging,
  holder_id: Text?,
  recipient: Text,
  basis: Basis,
  handed_over_at: Moment?,
}

// This has what the will assigns too, since the executor hands that over as well.
export query checklist(user: User, db: State, estate_id: Text) -> List<Entry> {
  // No two belongings read alike on it.
  claim if succeeds and db.estates.row(estate_id)?.stage is some(:divided(_)) {
    result.all_distinct(entry => name_key(entry.item.label))
  }

  viewer = access.viewer(db, user, estate_id)
  division = viewer.division(db)
  labeled(db, viewer).map(item => {
    id = item.id
    holder_id = viewer.holder_of(db, id)
    Entry {
      item,
      holder_id,
      recipient: recipient_of(db, viewer, holder_id, item.description.bequest?.recipient),
      basis: match holder_id {
        none => :will
        some(heir_id) => if division.heir_of(id) == heir_id { :division } else { :agreement }
      },
      handed_over_at: viewer.handed_over_at(db, id),
    }
  })
}

fn recipient_of(db: State, viewer: Viewer, holder_id: Text?, willed_to: Text?) -> Text {
  if holder_id is some(heir_id) { return viewer.heir(db, heir_id).name }
  willed_to else panic("every item has an owner by now")
}

// `holder_id` is the one that the executor's screen shows. Ticking an item that's ticked already
// leaves its date alone.
export mutation set_done(
  user: User,
  edit db: State,
  edit tx: Tx,
  item_id: Text,
  estate_id: Text,
  holder_id: Text?,
  is_done: Bool,
) {
  claim if succeeds { holder_id == (old db).holder_of(estate_id, item_id) }

  executor = access.permit(db, user, estate_id, :hand_over)
  (item, present) = (executor.item(db, item_id), executor.holder_of(db, item_id))
  if holder_id != present {
    holder = recipient_of(db, executor, present, item.willed_to)
    fail calls.invalid(
      "{holder} holds “{label_of(db, executor, item_id)}” now, so nothing was changed."
    )
  }

  key = (estate_id, item_id)
  if not is_done {
    db.handovers.remove(key)
  } else if not db.handovers.has(key) {
    db.handovers.put(key, tx.now)
    db.lapse_offers_of(key)
  }
}
