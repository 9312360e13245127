// Who gets what, once an estate has been divided.
import server/backend { User }
import ../share/points { Valuation }
import ./access { Viewer }
import ./belongings { Belonging, labeled }
import ./state { Heir, State }

pub data HeirShare { key heir_id: Text, name: Text, is_yours: Bool, items: List<Belonging> }

// `shares` are as the division made them. `holdings` are what each heir holds now, or none until an
// offer has been accepted. `valuation` is the viewer's own, or none for an executor who isn't an
// heir.
pub data Outcome { shares: List<HeirShare>, holdings: List<HeirShare>?, valuation: Valuation? }

export query outcome(user: User, db: State, estate_id: Text) -> Outcome {
  viewer = access.viewer(db, user, estate_id)
  (division, heirs, items) = (viewer.division(db), viewer.heirs(db), labeled(db, viewer))
  shares = by_heir(viewer, heirs, items, items.map(item => division.heir_of(item.id)))
  holdings = if viewer.has_agreements(db) {
    by_heir(viewer, heirs, items, items.map(item => viewer.holder_of(db, item.id)))
  } else {
    none
  }

  Outcome { shares, holdings, valuation: valuation(db, viewer) }
}

// `holder_ids` has an entry for each item. The shares are in the order of the heirs, and their
// items in the order of the belongings. The order in which items were picked would hint at heirs'
// points.
fn by_heir(
  viewer: Viewer,
  heirs: [(Text, Heir)],
  items: [Belonging],
  holder_ids: [Text?],
) -> List<HeirShare> {
  heirs.map(((heir_id, heir)) => {
    var held = List<Belonging>()
    for at, item in items {
      if holder_ids[at] == heir_id { held.push(item) }
    }

    HeirShare { heir_id, name: heir.name, is_yours: viewer.heir_id == heir_id, items: held }
  })
}

fn valuation(db: State, viewer: Viewer) -> Valuation? {
  if viewer.heir_id is none { return none }
  Valuation(access.own_wishes(db, viewer), viewer.items_to_divide(db))
}
