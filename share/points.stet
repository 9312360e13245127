// An heir's points, and what they make a share worth.

pub const budget = 100

pub type Points = Int where 0 <= it <= budget, "Give from 0 to 100 points."

// By item id. An item that isn't listed has no points.
pub type Wishes = Map<Text, Points>

pub fn points_for(wishes: Wishes, item_id: Str) -> Points { wishes.get(item_id) else 0 }

pub fn worth(wishes: Wishes, item_ids: [Text]) -> Int { item_ids.sum(id => points_for(wishes, id)) }

pub fn spent(wishes: Wishes) -> Int { wishes.values().sum(points => Int(points)) }

// An heir's points, as a division goes by them. One who has given its items nothing counts as
// wanting them all equally, since otherwise any share at all would be fair to them.
pub data Valuation { points: Wishes, gave_none: Bool }

// This alone decides whether an heir gave no points, apart from the rules that check a division.
pub fn Valuation.new(saved: Wishes, item_ids: [Text]) -> Valuation {
  claim never panics
  claim result.gave_none == every id in item_ids { (saved.get(id) else 0) == 0 }
  claim every id in item_ids {
    result.points.get(id) == (if result.gave_none { 1 } else { saved.get(id) else 0 })
  }

  gave_none = worth(saved, item_ids) == 0
  points = Map.of(item_ids, id => (id, if gave_none { Points(1) } else { points_for(saved, id) }))
  Valuation { points, gave_none }
}
