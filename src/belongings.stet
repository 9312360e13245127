// An estate's list of belongings.
import calls { Edit, Seen }
import server/backend { Tx, User }
import ../share/kinds { Kind }
import ./access
import ./corrections { set_item }
import ./state { Item, Note, State, Title, UserName }

const max_items = 300

// The will may name anyone, and not just an heir.
pub data Bequest { recipient: UserName }

pub data Description {
  name: Title,
  kind: Kind = :keepsake,
  note: Note = "",
  bequest: Bequest? = none,
}

pub data Belonging { key id: Text, estate_id: Text, description: Description, photo_id: Text? }

fn Description.new(item: Item) -> Description {
  bequest = item.willed_to.map(recipient => Bequest { recipient })
  Description { name: item.name, kind: item.kind, note: item.note, bequest }
}

fn Description.to_item(self) -> Item {
  Item { name: @name, kind: @kind, note: @note, willed_to: @bequest?.recipient }
}

pub fn Belonging.new(estate_id: Str, id: Str, item: Item) -> Belonging {
  Belonging { id, estate_id, description: Description(item), photo_id: item.photo?.id }
}

export query list(user: User, db: State, estate_id: Text) -> List<Belonging> {
  access.viewer(db, user, estate_id).items(db).map(((id, item)) => Belonging(estate_id, id, item))
}

export mutation add(
  user: User,
  edit db: State,
  edit tx: Tx,
  estate_id: Text,
  description: Description,
) {
  executor = access.permit(db, user, estate_id, :prepare)
  if db.items.count_under(estate_id) >= max_items {
    fail calls.invalid(
      "An estate can have up to {max_items} belongings. Try listing some as a set."
    )
  }

  set_item(edit db, executor, tx.new_id(), description.to_item())
}

export mutation update(
  user: User,
  edit db: State,
  estate_id: Text,
  item_id: Text,
  change: Edit<Description>,
) -> Description {
  executor = access.permit(db, user, estate_id, :prepare)
  saved = executor.item(db, item_id)
  description = change.over(Description(saved))
  set_item(edit db, executor, item_id, Item { ..description.to_item(), photo: saved.photo })
  description
}

export mutation remove(user: User, edit db: State, estate_id: Text, seen: Seen<Belonging>) {
  item_id = seen.value.id
  executor = access.permit(db, user, estate_id, :prepare)
  saved = executor.item(db, item_id)
  seen.check_unchanged(Belonging(estate_id, item_id, saved))
  set_item(edit db, executor, item_id, none)
}
