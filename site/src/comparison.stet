// What each share is worth by one heir's points, and how it compares with their own.
import ../../share/points { Valuation, points_for }
import ../../src/shares { HeirShare }

pub data ValuedItem { key id: Text, label: Text, points: Int }

pub data ValuedShare {
  key heir_id: Text,
  name: Text,
  is_yours: Bool,
  items: List<ValuedItem>,  // The best is first.
  worth: Int,
}

pub fn value_share(share: HeirShare, valuation: Valuation) -> ValuedShare {
  var items = share.items.map(item => ValuedItem {
    id: item.id,
    label: item.label,
    points: points_for(valuation.points, item.id),
  })

  items.sort_by(item => -item.points)
  worth = items.sum(item => item.points)
  ValuedShare { heir_id: share.heir_id, name: share.name, is_yours: share.is_yours, items, worth }
}

// The item that has to be set aside before someone with `own_worth` stops preferring this share, or
// none if they don't prefer it.
pub fn ValuedShare.set_aside(self, own_worth: Int) -> ValuedItem? {
  if @worth > own_worth { @items.first() } else { none }
}

pub fn ValuedShare.verdict(self, own_worth: Int) -> Text {
  if @set_aside(own_worth) is some(best) {
    "Set aside “{best.label}”, and the rest comes to {@worth - best.points}, against your {own_worth}."
  } else if @worth == own_worth {
    "Worth the same to you as your own."
  } else {
    "Worth {own_worth - @worth} less to you than your own."
  }
}
