// What the server saves. Rows are held in memory, and each change is synced to a log on disk before
// the reply is sent. rules.stet says how they may change, and access.stet who may see them.
part rules
part rules/account_rules
part rules/division_rules
part rules/offer_rules
part rules/record_rules
part rules/removal_rules
part rules/visit_rules
part rules/wish_rules
part promise

import sha256
import time
import server/attachments
import server/backend_uploads { SavedFile }
import server/members
import server/private_rows { Private }
import server/saved_state
import server/store
import ../share/kinds { Kind }
import ../share/points { Wishes, budget, spent }
import ../share/stage { Stage }
import ./roles { Role }

// A form shows the message that follows each `where`.
pub type UserName = Text
  where not it.is_blank() and it.char_count() <= 100, "Enter a name of up to 100 characters."

pub type Title = Text
  where not it.is_blank() and it.char_count() <= 100, "Enter a name of up to 100 characters."

pub type Note = Text where it.char_count() <= 1_000, "Keep this to 1,000 characters."

// `round` counts the times that wishes have been opened. The lists are fixed within a round.
// `paused_due` is the due date that the heirs had when wishes were last paused.
pub data Estate {
  executor_id: Text,
  name: Title,
  note: Note = "",
  stage: Stage = :preparing,
  round: Int = 0,
  paused_due: Moment? = none,
}

pub data EstateIndexes { executor: store.Index<Text> }

pub EstateIndexes is store.Indexes<Text, Estate> {
  fn add_keys(edit self, _id: Text, estate: Estate) { @executor.add(estate.executor_id) }
}

// An heir is whoever has confirmed this address, and may not have an account yet.
pub data Heir { name: UserName, address: Text }

pub data HeirIndexes { address: store.Index<Text> }

pub HeirIndexes is store.Indexes<(Text, Text), Heir> {
  fn add_keys(edit self, _key: (Text, Text), heir: Heir) { @address.add(heir.address) }
}

// Each upload has a new id, so that a page notices when one is replaced.
pub data Photo { id: Text, file: SavedFile }

// `willed_to` names whoever the will leaves it to. If that's none, the item is to be divided.
pub data Item {
  name: Title,
  kind: Kind = :keepsake,
  note: Note = "",
  willed_to: UserName? = none,
  photo: Photo? = none,
}

// What the record of corrections keeps of a belonging. It only says whether the note and the photo
// changed, so it has their hashes, and neither outlives its replacement.
pub data Listing {
  name: Title,
  willed_to: UserName?,
  kind: Kind,
  note_hash: [u8; 32],
  photo_hash: Text?,
}

pub fn Listing.new(item: Item) -> Listing {
  Item { name, kind, note, willed_to, photo } = item  // A new field has to be listed here.
  photo_hash = photo.map(it => copy it.file.file.sha256)
  Listing { name, willed_to, kind, note_hash: sha256.sha256(note), photo_hash }
}

// How an heir or a belonging differs from when wishes were last open. `was` is none if it has been
// added, and `now` if it has been removed.
pub data Correction<T> { was: T?, now: T? }

pub data WishList { points: Wishes } where spent(points) <= budget

pub data Share { heir_id: Text, item_ids: List<Text> }
pub data Division { shares: List<Share> }

pub fn Division.heir_of(self, item_id: Text) -> Text? {
  @shares.first_where(share => share.item_ids.has(item_id))?.heir_id
}

// An `OfferId` as it's saved, since a table's key has to be a tuple. The parts are in its order.
pub type OfferKey = (Text, Text, Text, Int)

// In a key, this takes the place of the named heir's id. Other code uses `Recipient`, but the rules
// and the claims read keys for themselves.
pub const any_heir = ""

pub type Answer = accepted | declined | withdrawn

// `versions` are those that its belongings had when it was made. An offer that has no answer is
// open until any of them moves on, so it lapses without being touched.
pub data Offer {
  made_at: Moment,
  gives: List<Text>,
  asks: List<Text>,
  versions: List<Int>,
  answer: Answer? = none,
}

// An offer that was accepted. Its maker gave `gives` to its taker, and got `asks` in return.
pub data Agreement {
  at: Moment,
  maker_id: Text,
  taker_id: Text,
  gives: List<Text>,
  asks: List<Text>,
}

// How many heirs an executor has invited, on the last day that they invited any.
pub data Invitations { day: time.Date, count: Int }

// The form in which addresses are saved and compared.
pub fn address_key(address: Str) -> Text { address.lower_ascii() }

// A key that's a tuple begins with an estate's id.
pub type State {
  pub names: store.Table<Text, UserName> = store.Table(),  // by user id
  pub addresses: store.Table<Text, Text> = store.Table(),  // by user id
  pub estates: store.Table<Text, Estate, store.InMemory, EstateIndexes> = store.Table(),
  pub heirs: store.Table<(Text, Text), Heir, store.InMemory, HeirIndexes> = store.Table(),
  pub items: store.Table<(Text, Text), Item> = store.Table(),

  // These two are by heir. A list's owner is the heir's account. `finished` has the round in which
  // they spent all their points, which is all that anyone else is told about their list.
  pub wish_lists: store.Table<(Text, Text), Private<WishList>> = store.Table(),
  pub finished: store.Table<(Text, Text), Int> = store.Table(),
  pub divisions: store.Table<Text, Division> = store.Table(),        // by estate id
  pub handovers: store.Table<(Text, Text), Moment> = store.Table(),  // when, by item
  pub invitations: store.Table<Text, Invitations> = store.Table(),   // by user id
  pub visits: store.Table<(Text, Text), ()> = store.Table(),         // by heir. See `has_opened`.

  // The record of corrections. Each key goes on with the round that was paused, and a correction's
  // ends with the heir's or the item's id. A pause's corrections are shown once it has a reopening.
  pub reopenings: store.Table<(Text, Int), Moment> = store.Table(),
  pub heir_corrections: store.Table<(Text, Int, Text), Correction<UserName>> = store.Table(),
  pub item_corrections: store.Table<(Text, Int, Text), Correction<Listing>> = store.Table(),

  // A belonging's version begins at 0, and goes up whenever it changes hands or is ticked off.
  pub offers: store.Table<OfferKey, Offer> = store.Table(),
  pub versions: store.Table<(Text, Text), Int> = store.Table(),  // by item

  // The record of accepted offers, numbered from 0, and the heir whom it has left with each
  // belonging that's in it. See `holder_of`.
  pub agreements: store.Table<(Text, Int), Agreement> = store.Table(),
  pub holders: store.Table<(Text, Text), Text> = store.Table(),  // by item
}

pub State is store.Tables

pub fn State.add_account(edit self, user_id: Str, name: UserName, address: Str) {
  @names.put(user_id, name)
  @addresses.put(user_id, address_key(address))
}

pub fn State.heirs_of(self, estate_id: Str) -> List<(Text, Heir)> {
  claim result.all_distinct(row => row.0)
  claim every id: Text {
    (any row in result { row.0 == id }) == @is_heir(estate_id, id)
  }

  @heirs.all().under(estate_id).to_list().map(((key, heir)) => (key.1, heir))
}

pub fn State.items_of(self, estate_id: Str) -> List<(Text, Item)> {
  claim result.all_distinct(row => row.0)
  claim every row in result { identical(@items.row((estate_id, row.0)), some(row.1)) }
  claim every id: Text {
    @items.row((estate_id, id)) is none or any row in result { row.0 == id }
  }

  @items.all().under(estate_id).to_list().map(((key, item)) => (key.1, item))
}

// The ids of the items that the will doesn't assign.
pub fn State.items_to_divide(self, estate_id: Str) -> List<Text> {
  claim result.all_distinct(id => id)
  claim every id: Text { result.has(id) == @is_to_divide(estate_id, id) }

  @items_of(estate_id).filter(((_, item)) => item.willed_to is none).map(((id, _)) => id)
}

pub fn State.has_finished(self, estate_id: Str, heir_id: Str) -> Bool {
  @finished.get((estate_id, heir_id)) is some(round) and @estates.get(estate_id)?.round == round
}

// Finishing in any round counts, but an unfinished list doesn't, since nobody may learn of one.
pub fn State.has_opened(self, key: (Text, Text)) -> Bool { @visits.has(key) or @finished.has(key) }

// The closing and its rule both call this, so only this claim would notice a mistake in it.
pub fn State.have_all_finished(self, estate_id: Str) -> Bool {
  claim result == every id: Text {
    not @is_heir(estate_id, id) or @is_marked_finished(estate_id, id)
  }

  @heirs_of(estate_id).all(((id, _)) => @has_finished(estate_id, id))
}

// The id of the heir who holds a divided belonging.
pub fn State.holder_of(self, estate_id: Str, item_id: Text) -> Text? {
  // The mutations and their rules both call this, so only this claim would notice a mistake in it.
  claim if @holders.row((estate_id, item_id)) is some(agreed) {
    result == agreed
  } else {
    shares = @divisions.row(estate_id)?.shares else []
    (result is none) == (every share in shares { not share.item_ids.has(item_id) })
      and (result is none
        or any share in shares { result == share.heir_id and share.item_ids.has(item_id) })
  }

  if @holders.get((estate_id, item_id)) is some(heir_id) { return heir_id }
  try @divisions.read(estate_id, division => division.heir_of(item_id))
}

// The offers that the first of each pair has made to the second, who may be `any_heir`.
pub fn State.offers_between(
  self,
  estate_id: Text,
  pairs: [(Text, Text)],
) -> List<(OfferKey, Offer)> {
  // privacy.stet takes it that this tells of no other offers.
  claim every (key, offer) in result {
    (its_estate_id, maker_id, to_id, _) = key
    its_estate_id == estate_id
      and pairs.has((maker_id, to_id))
      and identical(@offers.row(key), some(offer))
  }

  pairs.flat_map(((maker_id, to_id)) => @offers.all().under((estate_id, maker_id, to_id)).to_list())
}

pub fn State.versions_of(self, estate_id: Str, item_ids: [Text]) -> List<Int> {
  claim result.size == item_ids.size
  claim every at in 0..item_ids.size {
    result[at] == (@versions.row((estate_id, item_ids[at])) else 0)
  }

  item_ids.map(id => @versions.get((estate_id, id)) else 0)
}

pub fn State.lapse_offers_of(edit self, item_key: (Text, Text)) {
  @versions.put(item_key, (@versions.get(item_key) else 0) + 1)
}

pub const database = saved_state.Database<State>.new()

// Users sign in with an email address that they've shown is theirs. Their session is in a cookie.
pub const store_options: saved_state.Options = saved_state.Options {
  members: members.Options {
    token_transport: :cookie,
    names: :confirmed_emails,
    // So that an admin who leaves can be removed by another.
    top_role: Role.admin.rank(),
  },
  files: attachments.Options { max_bytes_per_owner: 500_000_000, max_files_per_owner: 6_000 },
}
