// A photo for each belonging.
import calls { Seen }
import server/backend { After, Request, Tx, User }
import server/backend_uploads { SavedFile }
import server/http
import ./access
import ./corrections { set_item }
import ./state { Item, Photo, State, database }

// The page shrinks each photo to well under this size.
export mutation set(
  _user: User,
  estate_id: Text,
  item_id: Text,
  photo: calls.Upload<3_000_000>,
) -> After<NewPhoto, ()> {
  run in background

  After(NewPhoto { estate_id, item_id, photo })
}

pub data NewPhoto { estate_id: Text, item_id: Text, photo: calls.Upload<3_000_000> }

pub NewPhoto is backend_uploads.Change {
  fn save(self, user: User, edit db: State, edit tx: Tx, file: SavedFile) {
    executor = access.permit(db, user, @estate_id, :prepare)
    item = executor.item(db, @item_id)
    if not file.is_picture() { fail calls.invalid("That file isn't a picture.") }
    set_item(edit db, executor, @item_id, Item { ..item, photo: Photo { id: tx.new_id(), file } })
  }
}

export mutation remove(
  user: User,
  edit db: State,
  estate_id: Text,
  item_id: Text,
  photo_id: Seen<Text?>,
) {
  executor = access.permit(db, user, estate_id, :prepare)
  item = executor.item(db, item_id)
  photo_id.check_unchanged(item.photo?.id)
  set_item(edit db, executor, item_id, Item { ..item, photo: none })
}

pub fn send(
  caller: http.SignedIn<Text>,
  edit out: http.Stream,
  request: Request,
  estate_id: Str,
  item_id: Str,
) {
  folder = database.upload_folder()
  backend_uploads.send(request, caller, database.state(), folder, edit out, (db, user) => {
    access.viewer(db, user, estate_id).item(db, item_id).photo?.file else fail calls.not_found()
  })
}
