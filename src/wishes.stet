// An heir's own wish list.
import calls { Edit, Seen }
import server/backend { User }
import server/private_rows { Private }
import ../share/points { Points, Wishes, budget, spent }
import ./access { Viewer }
import ./state { State, WishList }

// `points` is none if the heir gives the item nothing.
pub data Wish { key item_id: Text, points: Points? }

// `wishes` has an entry for each item that's to be divided.
pub data OwnList { wishes: List<Wish>, round: Int, is_finished: Bool }

export query mine(user: User, db: State, estate_id: Text) -> OwnList {
  viewer = access.viewer(db, user, estate_id)
  heir_id = viewer.as_heir()
  OwnList {
    wishes: listed(db, viewer),
    round: viewer.estate.round,
    is_finished: viewer.has_finished(db, heir_id),
  }
}

fn listed(db: State, viewer: Viewer) -> List<Wish> {
  saved = access.own_wishes(db, viewer)
  viewer.items_to_divide(db).map(id => Wish { item_id: id, points: saved.get(id) })
}

// The round says which list of belongings the heir was looking at.
export mutation save(
  user: User,
  edit db: State,
  estate_id: Text,
  round: Seen<Int>,
  change: Edit<List<Wish>>,
) -> List<Wish> {
  // The points go nowhere but into the list. The rules say what `finished` may tell of them.
  claim identical(db, State {
    ..old db,
    wish_lists: db.wish_lists,
    finished: db.finished,
    visits: db.visits,
  })

  // Nor does who has opened the estate tell any more than that.
  claim every heir: (Text, Text) {
    db.has_opened(heir) == ((old db).has_opened(heir) or db.finished.has(heir))
  }

  viewer = access.permit(db, user, estate_id, :wish)
  heir_id = viewer.as_heir()
  round.check_unchanged(
    viewer.estate.round,
    message: "The executor has changed the lists. Look them over, and save again.",
  )
  points = checked(change.over(listed(db, viewer)), viewer.items_to_divide(db))

  key = (estate_id, heir_id)

  // An earlier finish counts as having opened the estate, and has to outlast its mark.
  if db.finished.has(key) { db.visits.put(key, ()) }
  if spent(points) == budget {
    db.finished.put(key, viewer.estate.round)
  } else {
    db.finished.remove(key)
  }

  db.wish_lists.put(key, Private(user.id, WishList { points }))
  listed(db, viewer)
}

fn checked(wishes: [Wish], item_ids: [Text]) -> Wishes {
  claim if succeeds {
    spent(result) <= budget and every id, _ in result { item_ids.has(id) }
  }

  var points: Wishes = Map()
  for wish in wishes {
    if not item_ids.has(wish.item_id) {
      fail calls.invalid("Points can go only on the belongings that are to be divided.")
    }

    if wish.points is some(given) and given > 0 { points[wish.item_id] = given }
  }

  if spent(points) > budget {
    fail calls.invalid(
      "That's {spent(points)} points, and you have {budget}. Take some back, or scale them to fit."
    )
  }

  points
}
