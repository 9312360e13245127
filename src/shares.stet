// Who gets what, once an estate has been divided.
import server/backend { User }
import ../share/points { Wishes, counted, worth }
import ./access { Viewer }
import ./belongings { Belonging }
import ./state { State }

pub data HeirShare { key heir_id: Text, name: Text, is_yours: Bool, items: List<Belonging> }

// The viewer's own points, as the division counted them.
pub data Valuation { points: Wishes, gave_none: Bool }

// `valuation` is none for an executor who isn't an heir.
pub data Outcome { shares: List<HeirShare>, valuation: Valuation? }

// The shares are in the order of the heirs, and their items in the order of the belongings. The
// order in which items were picked would hint at each heir's points.
export query outcome(user: User, db: State, estate_id: Text) -> Outcome {
  viewer = access.viewer(db, user, estate_id)
  (division, items) = (viewer.division(db), viewer.items(db))
  shares = viewer.heirs(db).map(((heir_id, heir)) => {
    item_ids = division.share_of(heir_id)
    HeirShare {
      heir_id,
      name: heir.name,
      is_yours: viewer.heir_id == heir_id,
      items: items
        .filter(((id, _)) => item_ids.has(id))
        .map(((id, item)) => Belonging(estate_id, id, item)),
    }
  })

  Outcome { shares, valuation: valuation(db, viewer) }
}

fn valuation(db: State, viewer: Viewer) -> Valuation? {
  if viewer.heir_id is none { return none }
  (saved, item_ids) = (access.own_wishes(db, viewer), viewer.items_to_divide(db))
  Valuation { points: counted(saved, item_ids), gave_none: worth(saved, item_ids) == 0 }
}
