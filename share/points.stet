// An heir's points, and what they make a share worth.

pub const budget = 100

pub type Points = Int where 0 <= it <= budget, "Give from 0 to 100 points."

// By item id. An item that isn't listed has no points.
pub type Wishes = Map<Text, Points>

pub fn points_for(wishes: Wishes, item_id: Str) -> Points { wishes.get(item_id) else 0 }

pub fn worth(wishes: Wishes, item_ids: [Text]) -> Int { item_ids.sum(id => points_for(wishes, id)) }

pub fn spent(wishes: Wishes) -> Int { wishes.values().sum(points => Int(points)) }
