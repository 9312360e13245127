// The record of what each pause corrected. Every edit of the lists goes through here, and keeps the
// pause's corrections up to date. The reopening then dates them, which shows them to everyone.
import server/backend { User }
import ./access { Viewer }
import ./state { Correction, Heir, Item, Listing, State, UserName }

// Adds the heir, or removes them if `heir` is none.
pub fn set_heir(edit db: State, executor: Viewer, heir_id: Str, heir: Heir?) {
  (estate_id, round) = (executor.estate_id, executor.estate.round)
  key = (estate_id, Text(heir_id))
  if round > 0 {
    in_record = (estate_id, round, key.1)
    match updated(db.heir_corrections.get(in_record), db.heirs.get(key)?.name, heir?.name) {
      some(correction) => db.heir_corrections.put(in_record, correction)
      none => db.heir_corrections.remove(in_record)
    }
  }

  if heir is some(added) { db.heirs.insert(key, added) } else { db.heirs.remove(key) }
}

// Adds or replaces the belonging, or removes it if `item` is none.
pub fn set_item(edit db: State, executor: Viewer, item_id: Str, item: Item?) {
  (estate_id, round) = (executor.estate_id, executor.estate.round)
  key = (estate_id, Text(item_id))
  if round > 0 {
    in_record = (estate_id, round, key.1)
    (was, now) = (db.items.get(key).map(it => Listing(it)), item.map(it => Listing(it)))
    match updated(db.item_corrections.get(in_record), was, now) {
      some(correction) => db.item_corrections.put(in_record, correction)
      none => db.item_corrections.remove(in_record)
    }
  }

  if item is some(saved) { db.items.put(key, saved) } else { db.items.remove(key) }
}

// Adds one more edit to a pause's correction. This is none if the edit undoes it.
fn updated<T: Equal + Copy>(so_far: Correction<T>?, was: T?, now: T?) -> Correction<T>? {
  at_opening = if so_far is some(correction) { correction.was } else { was }
  if at_opening == now { none } else { Correction { was: at_opening, now } }
}

// ## Showing it

pub data CorrectedHeir { key id: Text, name: Text, is_added: Bool }

// The record says that one of these changed, but not how.
pub type Detail = kind | note | photo

pub data Version { name: Text, willed_to: Text? }

pub type ItemChange =
  | added(name: Text)
  | removed(name: Text)
  | edited(was: Version, now: Version, details: List<Detail>)

pub data CorrectedItem { key id: Text, change: ItemChange }

// `round` is the one that was paused.
pub data Reopening {
  key round: Int,
  at: Moment,
  heirs: List<CorrectedHeir>,
  items: List<CorrectedItem>,
}

// The reopenings that corrected anything, newest first.
export query record(user: User, db: State, estate_id: Text) -> List<Reopening> {
  // Whoever is sent the record is sent every correction that wishes have reopened on.
  claim every round: Int {
    if succeeds and db.reopenings.row((estate_id, round)) is some(at) {
      has_all(db, estate_id, Reopening { round, at, heirs: [], items: [] }) or any shown in result {
        shown.round == round and shown.at == at and has_all(db, estate_id, shown)
      }
    }
  }

  viewer = access.viewer(db, user, estate_id)
  viewer.reopenings(db)
    .map(((round, at)) => Reopening(db, viewer, round, at))
    .filter(reopening => not reopening.heirs.is_empty() or not reopening.items.is_empty())
    .reversed()
}

// It has an entry for each heir and each belonging that its pause corrected.
spec fn has_all(db: State, estate_id: Str, shown: Reopening) -> Bool {
  every id: Text {
    (db.heir_corrections.row((estate_id, shown.round, id)) is none
        or any heir in shown.heirs { heir.id == id })
      and (db.item_corrections.row((estate_id, shown.round, id)) is none
        or any item in shown.items { item.id == id })
  }
}

fn Reopening.new(db: State, viewer: Viewer, round: Int, at: Moment) -> Reopening {
  claim result.round == round and result.at == at and has_all(db, viewer.estate_id, result)

  Reopening {
    round,
    at,
    heirs: viewer.heir_corrections(db, round).map(((id, it)) => CorrectedHeir(id, it)),
    items: viewer.item_corrections(db, round).map(((id, it)) => CorrectedItem(id, it)),
  }
}

fn CorrectedHeir.new(id: Str, correction: Correction<UserName>) -> CorrectedHeir {
  name = correction.now else correction.was else panic("a correction has two different sides")
  CorrectedHeir { id, name, is_added: correction.was is none }
}

fn CorrectedItem.new(id: Str, correction: Correction<Listing>) -> CorrectedItem {
  change: ItemChange = match (correction.was, correction.now) {
    (none, some(now)) => :added(now.name)
    (some(was), none) => :removed(was.name)
    (some(was), some(now)) =>
      :edited(Version(was), Version(now), Detail.all.filter(detail => differs(detail, was, now)))
    (none, none) => panic("a correction has two different sides")
  }

  CorrectedItem { id, change }
}

fn Version.new(listing: Listing) -> Version {
  Version { name: listing.name, willed_to: listing.willed_to }
}

fn differs(detail: Detail, was: Listing, now: Listing) -> Bool {
  match detail {
    :kind => was.kind != now.kind
    :note => was.note_hash != now.note_hash
    :photo => was.photo_hash != now.photo_hash
  }
}
