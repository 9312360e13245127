// An estate's list of belongings.
import calls { Edit, Seen }
import server/backend { Tx, User }
import ../share/kinds { Kind }
import ./access { Viewer }
import ./corrections { set_item }
import ./labels { told_apart }
import ./plain_text { name_key }
import ./state { Item, Note, State, Title, UserName }

const max_items = 300

// The will may name anyone, and not just an heir.
pub data Bequest { recipient: UserName }

pub data Description {
  name: Title,
  kind: Kind = :keepsake,
  note: Note = "",
  bequest: Bequest? = none,
}

// `label` is what to call it. That's its name, with a number if a divided estate has it twice.
pub data Belonging {
  key id: Text,
  estate_id: Text,
  label: Text,
  description: Description,
  photo_id: Text?,
}

fn Description.new(item: Item) -> Description {
  bequest = item.willed_to.map(recipient => Bequest { recipient })
  Description { name: item.name, kind: item.kind, note: item.note, bequest }
}

fn Description.to_item(self) -> Item {
  Item { name: @name, kind: @kind, note: @note, willed_to: @bequest?.recipient }
}

fn Belonging.new(estate_id: Str, id: Str, item: Item, label: Str) -> Belonging {
  Belonging { id, estate_id, label, description: Description(item), photo_id: item.photo?.id }
}

// In the order that they were listed. Nothing is renamed after the division, so the labels last.
pub fn labeled(db: State, viewer: Viewer) -> List<Belonging> {
  claim if viewer.estate.stage is :divided(_) { result.all_distinct(item => name_key(item.label)) }

  items = viewer.items(db)
  names = items.map(((_, item)) => Text(item.name))
  labels = if viewer.estate.stage is :divided(_) { told_apart(names) } else { names }
  List.filled_by(
    items.size,
    at => Belonging(viewer.estate_id, items[at].0, items[at].1, labels[at]),
  )
}

pub fn label_of(db: State, viewer: Viewer, item_id: Str) -> Text {
  labeled(db, viewer).first_where(item => item.id == item_id)?.label else panic("it's listed")
}

export query list(user: User, db: State, estate_id: Text) -> List<Belonging> {
  labeled(db, access.viewer(db, user, estate_id))
}

export mutation add(
  user: User,
  edit db: State,
  edit tx: Tx,
  estate_id: Text,
  description: Description,
) {
  executor = access.permit(db, user, estate_id, :prepare)
  if db.items.count_under(estate_id) >= max_items {
    fail calls.invalid(
      "An estate can have up to {max_items} belongings. Try listing some as a set."
    )
  }

  set_item(edit db, executor, tx.new_id(), description.to_item())
}

export mutation update(
  user: User,
  edit db: State,
  estate_id: Text,
  item_id: Text,
  change: Edit<Description>,
) -> Description {
  executor = access.permit(db, user, estate_id, :prepare)
  saved = executor.item(db, item_id)
  description = change.over(Description(saved))
  set_item(edit db, executor, item_id, Item { ..description.to_item(), photo: saved.photo })
  description
}

export mutation remove(user: User, edit db: State, estate_id: Text, seen: Seen<Belonging>) {
  item_id = seen.value.id
  executor = access.permit(db, user, estate_id, :prepare)
  saved = executor.item(db, item_id)
  seen.check_unchanged(Belonging(estate_id, item_id, saved, saved.name))
  set_item(edit db, executor, item_id, none)
}
